// A carton is judged by the worst that any of its vials may have been through.
import server/scenarios { run_command }
import ./helpers { Day, at_nine, figures, offered, operating_day }

test "a rejected tray rejects its carton, even if it's rejected after the return" with scenarios {
  time = each("01:30Z", "04:00Z")
  day = operating_day(
    "20 20",
    [
      "01:00Z,split,B,theatre,,A", "02:00:10Z,split,Early,store,,A", "02:00:20Z,return,B,,,",
      "02:00:30Z,split,Late,store,,A",
    ],
    ["{time},B,reject,Ann,,,,,", "05:00Z,A,release,Bo,,50,,,"],
  )

  day.play(() => {
    expect offered() == "propofol: Early"
    carton = run_command("{at_nine} --lot A")
    expect carton.exit_code == 1 and carton.stdout.contains("\nREJECTED BY A PHARMACIST\n")
    expect carton.stdout.contains("\n  - Ann rejected B at 2027-01-04T{time}\n")
    expect run_command("m --until 2027-01-04T01:59Z --lot A").exit_code == 0
  })
}

test "a tray that passed an absolute limit holds its carton, and what's split off later"
    with scenarios {
  (place, celsius, reason) = each(
    ("theatre", "41", "reached 41.00, above"),
    ("theatre", "1", "fell to 1.00, below"),
    ("bag", "41", "was unlogged while theatre reached 41.00, above"),
  )

  day = operating_day(celsius, [
    "00:30Z,split,B,store,,A",
    "01:00Z,split,C,{place},,B",
    "01:30Z,return,C,,,",
    "02:00:10Z,split,Early,store,,A",
    "02:00:20Z,return,B,,,",
    "02:00:30Z,split,Late,store,,A",
  ])

  day.play(() => {
    expect offered() == "propofol: Early"
    carton = run_command("{at_nine} --lot A")
    expect carton.exit_code == 1 and carton.stdout.contains("\n  - {reason} ")
    expect run_command("m --until 2027-01-04T01:59Z --lot A").exit_code == 0
  })
}

test "the times of trays add up if the same vials may have been on both" with scenarios {
  (place, reason) =
    each(("theatre", "above 25.00 for 3h, over the 2h"), ("cart", "unknown for 3h, over the 1h"))
  day = operating_day("26 26 26 26 26", [
    "01:00Z,split,B,{place},,A",
    "02:00Z,return,B,,,",
    "03:00Z,split,C,{place},,A",
    "04:00Z,return,C,,,",
    "04:00Z,split,D,{place},,A",
    "05:00Z,return,D,,,",
  ])

  day.play(() => {
    expect run_command("m --until 2027-01-04T03:59Z --lot A").exit_code == 0
    expect run_command("{at_nine} --lot A").stdout.contains("\n  - {reason} allowed\n")
    expect offered() == "none"
  })
}

test "the times of trays don't add up if one left before the other was back" with scenarios {
  day = operating_day("26 26 26 26", [
    "01:00Z,split,B,theatre,,A", "03:00Z,split,C,theatre,,A", "03:00Z,return,B,,,",
    "05:00Z,return,C,,,", "06:00Z,split,D,cart,,A", "06:00Z,split,E,cart,,A", "06:30Z,return,D,,,",
    "07:00Z,return,E,,,",
  ])

  day.play(() => {
    expect figures("A").starts_with("8h 1h of 1h 2h of 2h ")
    expect offered() == "propofol: A"
  })
}

test "a carton has its warmest vials' MKT, even if they missed cool hours in an unlogged tray"
    with scenarios {
  day = operating_day("39", [
    "01:00Z,split,B,theatre,,A", "02:00Z,return,B,,,", "03:00Z,split,C,cart,,A",
    "04:00Z,return,C,,,", "00:00Z,receive,Twin,store,propofol,", "01:00Z,move,Twin,theatre,,",
    "02:00Z,move,Twin,store,,", "03:00Z,move,Twin,cart,,", "04:00Z,move,Twin,store,,",
  ])

  Day { ..day, limits: "2,40,25,2h,25.25,1h" }.play(() => {
    expect figures("A") == "8h 1h of 1h 1h of 2h 25.49 20.00 to 39.00"
      and figures("A") == figures("Twin")
    expect offered() == "none"
  })
}
