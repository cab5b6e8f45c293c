import ./series { Amount, Figure, Record, Series }

// A series with these dates, which start again if there are more figures than that.
pub fn dated(dates: [Text], values: [Figure]) -> Series {
  records =
    List.filled_by(values.size, i => Record { label: dates[i % dates.size], value: values[i] })
  Series { title: "Sales", unit: "crates", records }
}

// A series whose records are labeled with one year after another.
pub fn yearly(values: [Figure], first_year: Int = 2001) -> Series {
  dated(List.filled_by(values.size, i => "{first_year + i}"), values)
}

// Three years of months, m1 to m36, which are too many to label. They're level at 100, or else rise
// from 101 to 136, apart from a dip to 60 in the tenth and a spike to 260 in the eighteenth.
pub fn months(rising: Bool = false) -> Series {
  var values = List.filled_by(36, i => whole(if rising { 101 + i } else { 100 }))
  values[9] = 60
  values[17] = 260
  dated(List.filled_by(36, i => "m{i + 1}"), values)
}

fn whole(number: Int) -> Figure { Figure(Amount.units(1000 * number)) }

// With so few values to draw from, ties, zeros and totals that cancel out are common.
pub type Small = Int where -4 <= it <= 9
pub type SmallFigures = List<Small> where 2 <= it.size <= 14

pub fn small_series(numbers: SmallFigures) -> Series {
  values = numbers.map(number => whole(number))
  series_from(values[0], values[1..values.size - 1], values[values.size - 1])
}

// Makes a valid series from any generated figures.
pub fn series_from(first: Figure, middle: [Figure], last: Figure) -> Series {
  var values: List<Figure> = [if first.units == 0 { Amount.units(1) } else { first }]
  values.extend(middle[..min(middle.size, series.max_records - 2)])
  values.push(last)
  yearly(values)
}
