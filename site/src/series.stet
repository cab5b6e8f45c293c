// The figures that a teacher enters.
import json { Json }

// Figures are exact decimals, so nothing that was typed is ever rounded.
pub type Amount = Decimal(3)

// These two limits keep the square of the tallest possible bar within an i128.
pub type Figure = Amount where -100_000_000_000 <= it <= 100_000_000_000
pub const max_records = 120

// The furthest that a figure and a running total can be from zero, in thousandths.
pub const largest_figure = 100_000_000_000_000
pub const largest_total = max_records * largest_figure

pub data Record { label: Text, value: Figure }
pub Record is Json

// A change is a percentage of the first figure, so that one can't be zero.
pub data Series { title: Text, unit: Text, records: List<Record> }
  where 2 <= records.size <= max_records and records[0].value.units != 0

pub Series is Json

// Writes an amount in full, with commas and without trailing zeros, as in "−1,204.5".
pub fn amount_text(amount: Amount) -> Text {
  sign = if amount.units < 0 { "−" } else { "" }
  whole = (amount.units.abs() / 1000).with_commas()
  thousandths = amount.units.abs() % 1000
  if thousandths == 0 { return "{sign}{whole}" }

  places = if thousandths % 100 == 0 { 1 } else if thousandths % 10 == 0 { 2 } else { 3 }
  "{sign}{whole}.{thousandths.zero_pad(3).first_bytes(places)}"
}
