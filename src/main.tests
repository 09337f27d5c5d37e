// The command's options, output and exit codes, on the example mission. Each rule's own scenes are
// in scenes/.
import server/scenarios { CommandResult, run_command, start_command, write_file }
import ./model
import ./scenes/helpers { add_row, expected_summary, on_arrival, refusal, with_example }

const expected_journey: Str = embed "../test/expected/journey.txt"

test "the example mission gets its expected report" with scenarios {
  with_example(() => {
    expect run_command(on_arrival) == CommandResult { exit_code: 1, stdout: expected_summary }
  })
}

test "a split lot's journey begins with its parent's" with scenarios {
  with_example(() => {
    expect run_command("{on_arrival} --lot OXY-1B")
      == CommandResult { exit_code: 1, stdout: expected_journey }
  })
}

test "with --lot, the exit code is about that lot alone" with scenarios {
  with_example(() => {
    expect run_command("{on_arrival} --lot OXY-1").exit_code == 0
    expect run_command("{on_arrival} --lot cooler") == refusal("there's no lot named cooler")
  })
}

test "an earlier review holds nothing, and says what it leaves out" with scenarios {
  with_example(() => {
    result = run_command("m --until 2027-01-04T12:00Z")
    expect result.exit_code == 0 and result.stdout.contains("REVIEW\nnone\n")
    expect result.stdout.contains("later packing entries, up to 2027-01-06T09:30Z, aren't counted")
    expect result.stdout.contains("SPLIT OFF\nOXY-1B is dated 2027-01-05T13:00Z\n")
  })
}

test "later decisions are noted after later packing entries" with scenarios {
  with_example(() => {
    write_file("m/decisions.csv", "{model.decision_columns}\n")
    expect run_command(on_arrival) == CommandResult { exit_code: 1, stdout: expected_summary }

    add_row("m/decisions.csv", "2027-01-07T03:00:59+03:00,PRO-1,reject,Ann,,,,,")
    add_row("m/decisions.csv", "2027-01-06T00:00Z,PRO-2,reject,Ann,,,,,")
    expect run_command("m --until 2027-01-04T12:00Z").stdout.contains("""
      Note: later packing entries, up to 2027-01-06T09:30Z, aren't counted.
      Note: later decisions, up to 2027-01-07T00:00Z, aren't counted.
      """)
    expect not run_command("m --until 2027-01-07T00:00Z").stdout.contains("Note:")
  })
}

test "without --until, the time since the last reading is unknown" with scenarios {
  with_example(() => {
    now = minutes.minute_of(Clock.now()) else panic("the clock is in range")
    add_row("m/packing.csv", "{minutes.format_time(now - 300)},receive,OLD,fridge,oxytocin,")
    add_row("m/logs/fridge.csv", "{minutes.format_time(now - 300)},fridge,5")
    expect run_command("m").stdout.contains("  - unknown for 3h, over the 2h allowed\n")
  })
}

test "each reason for a hold is explained" with scenarios {
  with_example(() => {
    add_row("m/allowances.csv", "gel,22,40,24,1h,22.5,0m")
    add_row("m/packing.csv", "2027-01-05T16:00Z,receive,GEL,storeroom,gel,")
    expect run_command(on_arrival).stdout.contains("""
        - fell to 21.00, below the absolute minimum of 22.00
        - above 24.00 for 4h, over the 1h allowed
        - MKT of 22.99, over the 22.50 allowed
      """)
  })
}

test "columns line up after a name whose letters are wide" with scenarios {
  with_example(() => {
    add_row("m/packing.csv", "2027-01-06T11:00Z,receive,縫合糸-é,fridge,sutures,")
    add_row("m/packing.csv", "2027-01-06T11:30Z,finish,縫合糸-é,,,")
    stdout = run_command(on_arrival).stdout
    expect stdout.contains("\nLot       Product  Logged")
      and stdout.contains("\nSUT-1B    sutures  2d 30m")
    expect stdout.contains("\n縫合糸-é  sutures  30m")
  })
}

test "bad input gives a message and no report" with scenarios {
  with_example(() => {
    expect run_command("x") == refusal("x/allowances.csv: no such file or folder")
    expect run_command("m --until 2027-01-06").exit_code == 2

    add_row("m/packing.csv", "2027-01-05T00:00Z,move,crate,carton,,")
    expect run_command(on_arrival) == refusal("packing.csv, line 19: crate would be inside itself")
  })
}

test "a report that's lost isn't taken as a verdict" with scenarios {
  with_example(() => {
    process = start_command(on_arrival)
    process.close_output()
    expect process.wait_for_exit(1m) == 3
  })
}
