// The figures that a teacher enters.
import json { Json }
import unicode

// Figures are exact decimals, so nothing that was typed is ever rounded.
pub type Amount = Decimal(3)

// These two limits keep the square of the tallest possible bar within an i128.
pub type Figure = Amount where -100_000_000_000 <= it <= 100_000_000_000
pub const max_records = 120

// The furthest that a figure and a running total can be from zero, in thousandths.
pub const largest_figure = 100_000_000_000_000
pub const largest_total = max_records * largest_figure

pub data Record { label: Text, value: Figure }
pub Record is Json

// A change is a percentage of the first figure, so that one can't be zero.
pub data Series { title: Text, unit: Text, records: List<Record> }
  where 2 <= records.size <= max_records and records[0].value.units != 0

pub Series is Json

// What the tags, the crop's menus and the table call each record. If any date repeats, they all get
// their positions, as in "Mon (#8)".
pub fn Series.names(self) -> List<Text> {
  claim result.size == @records.size
  claim every later in 0..result.size {
    every earlier in 0..later { result[earlier] != result[later] }
  }

  // Either no date repeats and each is its record's name, or every name has its own position.
  claim (every i, record in @records { result[i] == record.label })
    or every i, record in @records { result[i] == "{record.label} (#{i + 1})" }

  dates = @records.map(record => record.label)
  if Set.of(dates.map(date => appearance(date))).size == dates.size { return dates }
  List.filled_by(dates.size, i => "{dates[i]} (#{i + 1})")
}

// Dates look the same on a page if they differ only in the spaces between their words, in
// characters that can't be seen, or in how an accent was typed.
fn appearance(date: Str) -> Text {
  var visible = ""
  for char in date.chars {
    if not unicode.is_default_ignorable(char) { visible.push_char(char) }
  }

  unicode.words(unicode.nfc(visible)).join(" ")
}

// Writes an amount in full, with commas and without trailing zeros, as in "−1,204.5".
pub fn amount_text(amount: Amount) -> Text {
  sign = if amount.units < 0 { "−" } else { "" }
  whole = (amount.units.abs() / 1000).with_commas()
  thousandths = amount.units.abs() % 1000
  if thousandths == 0 { return "{sign}{whole}" }

  places = if thousandths % 100 == 0 { 1 } else if thousandths % 10 == 0 { 2 } else { 3 }
  "{sign}{whole}.{thousandths.zero_pad(3).first_bytes(places)}"
}
