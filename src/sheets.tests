data Count { count: Int }

Count is csv.Csv

// A sheet's counts, or none if it's refused.
fn counts_in(text: Str) -> List<Int>? {
  sheet = Sheet { name: "counts", text }
  var found = List<Int>()
  var rows = sheet.rows<Count>() catch _ { return none }
  loop {
    next = rows.next() catch _ { return none }
    (row, _) = next else return found
    found.push(row.count)
  }
}

test "wherever two stray quotes fall, a sheet is refused, and so loses no row" {
  var notes: List<Text> = ["by", "note", "Ann", "ok", "Bo", "ok", "Cy", "ok"]
  notes[each(0..8)] = each(`"`, `"about`)
  notes[each(0..8)] = each(`"`, `box of 12"`)
  ending = each("\n", "\r\n")

  var text = "{notes[0]},count,{notes[1]}{ending}"
  for row in 1..=3 {
    text.add("{notes[2 * row]},{row},{notes[2 * row + 1]}{ending}")
  }

  expect counts_in(text) is none
}

test "a note may have commas or several lines, if no row could hide in it" {
  note = each("a, b, c", "dented\nbut dry", "dented,\r\nbut dry")
  expect counts_in("by,count,\"{note}\"\nAnn,1,\"{note}\"\nBo,2,") == [1, 2]
}

test "a missing column is reported at the header's own line" {
  blank_lines = each(0..3)
  sheet = Sheet { name: "counts", text: "\n".repeat(blank_lines) + "by,note\nAnn,ok" }
  _ = sheet.rows<Count>() catch e {
    expect e == sheet.mistake(blank_lines + 1, "the column count is missing")
    return
  }

  panic("the sheet was accepted")
}
