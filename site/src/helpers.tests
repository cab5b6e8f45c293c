import ./series { Amount, Figure, Record, Series }

// A series whose records are labeled with one year after another.
pub fn yearly(values: [Figure], first_year: Int = 2001) -> Series {
  records = List.filled_by(values.size, i => Record { label: "{first_year + i}", value: values[i] })
  Series { title: "Sales", unit: "crates", records }
}

// A series with these dates, which start again if there are more figures than that.
pub fn dated(dates: [Text], values: [Figure]) -> Series {
  records =
    List.filled_by(values.size, i => Record { label: dates[i % dates.size], value: values[i] })
  Series { title: "Sales", unit: "crates", records }
}

// Three years of months, too many to label, with a dip in the tenth and a spike in the eighteenth.
pub fn crowded() -> Series {
  records = List.filled_by(36, i => {
    Record { label: "m{i + 1}", value: if i == 9 { 60 } else if i == 17 { 260 } else { 100 } }
  })

  Series { title: "Sales", unit: "crates", records }
}

// Three years of months that rise from 101 to 136, apart from the same dip and spike.
pub fn months() -> Series {
  records = List.filled_by(36, i => {
    value = if i == 9 { 60 } else if i == 17 { 260 } else { 101 + i }
    Record { label: "m{i + 1}", value: Figure(Amount.units(1000 * value)) }
  })

  Series { title: "Sales", unit: "crates", records }
}

// With so few values to draw from, ties, zeros and totals that cancel out are common.
pub type Small = Int where -4 <= it <= 9
pub type SmallFigures = List<Small> where 2 <= it.size <= 14

pub fn small_series(numbers: SmallFigures) -> Series {
  values: List<Figure> = numbers.map(number => Figure(Amount.units(1000 * number)))
  series_from(values[0], values[1..values.size - 1], values[values.size - 1])
}

// Makes a valid series from any generated figures.
pub fn series_from(first: Figure, middle: [Figure], last: Figure) -> Series {
  var values: List<Figure> = [if first.units == 0 { Amount.units(1) } else { first }]
  values.extend(middle[..min(middle.size, series.max_records - 2)])
  values.push(last)
  yearly(values)
}
