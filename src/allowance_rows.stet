// Takes the rows of allowances.csv to each product's limits.
part of records

data AllowanceRow {
  product: Name,
  absolute_min: Celsius,
  absolute_max: Celsius,
  hot_above: Celsius,
  max_hot_time: WrittenLength,
  max_mkt: Celsius,
  max_unknown_time: WrittenLength,
}

AllowanceRow is csv.Csv

// Each product has the limits that its row gives.
spec fn has_each_allowance(products: Map<Text, Allowance>) -> Bool {
  every csv.Reader.decode<AllowanceRow>(_, _) returned row {
    products.get(row.product) is some(allowed)
      and (allowed.absolute_min, allowed.absolute_max) == (row.absolute_min, row.absolute_max)
      and (allowed.hot_above, allowed.max_mkt) == (row.hot_above, row.max_mkt)
      and allowed.max_hot_time == row.max_hot_time.minutes
      and allowed.max_unknown_time == row.max_unknown_time.minutes
  }
}

fn read_allowances(sheet: Sheet) -> Map<Text, Allowance> {
  claim if succeeds {
    has_each_allowance(result) and last Rows<AllowanceRow>.next(_) returned none
  }

  var products = Map<Text, Allowance>(), spellings = Spellings.new()
  var rows = sheet.rows<AllowanceRow>()
  while rows.next() is some((row, line)) {
    invariant has_each_allowance(products)

    if products.has(row.product) { fail sheet.mistake(line, "{row.product} is listed twice") }
    spellings.add(row.product, sheet, line)
    if not [row.hot_above, row.max_mkt].all(
      limit => row.absolute_min <= limit <= row.absolute_max
    ) {
      fail sheet.mistake(line, "hot_above and max_mkt must be from absolute_min to absolute_max")
    }

    products[row.product] = Allowance {
      absolute_min: row.absolute_min,
      absolute_max: row.absolute_max,
      hot_above: row.hot_above,
      max_hot_time: row.max_hot_time.minutes,
      max_mkt: row.max_mkt,
      max_unknown_time: row.max_unknown_time.minutes,
    }
  }

  products
}
