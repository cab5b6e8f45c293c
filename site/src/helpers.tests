import ./series { Amount, Figure, Record, Series }

// A series whose records are labeled 2001, 2002 and so on.
pub fn yearly(values: [Figure]) -> Series {
  records = List.filled_by(values.size, i => Record { label: "{2001 + i}", value: values[i] })
  Series { title: "Sales", unit: "crates", records }
}

// Makes a valid series from any generated figures.
pub fn series_from(first: Figure, middle: [Figure], last: Figure) -> Series {
  var values: List<Figure> = [if first.units == 0 { Amount.units(1) } else { first }]
  values.extend(middle[..min(middle.size, series.max_records - 2)])
  values.push(last)
  yearly(values)
}
