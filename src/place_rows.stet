// Takes the rows of places.csv to the places and their loggers' intervals.
part of records

data PlaceRow { place: Name, logs_every: WrittenLength? }

PlaceRow is csv.Csv

// Every place, with its logger's interval if it has a logger.
type Intervals = Map<Text, Interval?>

// Each place has its row's interval, and there's no place without a row.
spec fn has_each_place(places: Intervals) -> Bool {
  (every csv.Reader.decode<PlaceRow>(_, _) returned row {
    places.get(row.place) is some(interval) and interval == row.logs_every?.minutes
  })
    and every name, _ in places {
      any csv.Reader.decode<PlaceRow>(_, _) returned row { row.place == name }
    }
}

fn read_places(sheet: Sheet) -> Intervals {
  claim if succeeds {
    has_each_place(result) and last Rows<PlaceRow>.next(_) returned none
  }

  var places: Intervals = Map(), spellings = Spellings.new()
  var rows = sheet.rows<PlaceRow>()
  while rows.next() is some((row, line)) {
    invariant has_each_place(places)

    if places.has(row.place) { fail sheet.mistake(line, "{row.place} is listed twice") }
    spellings.add(row.place, sheet, line)
    places[row.place] = if row.logs_every is some(length) {
      Interval.of(length.minutes) else fail sheet.mistake(line, "logs_every must be at least 1m")
    } else {
      none
    }
  }

  places
}
