import ./helpers { dated, yearly }

expect amount_text(0) == "0"
expect amount_text(1204.5) == "1,204.5"
expect amount_text(-0.05) == "−0.05"
expect amount_text(100_000_000_000) == "100,000,000,000"

test "dates that look the same are repeats, however they were typed" {
  (one, other) = each(
    ("May 1", "May  1"),
    ("May 1", "May\u{a0}1"),
    ("May", "\u{feff}Ma\u{200b}y"),
    ("Ao\u{fb}t", "Aou\u{302}t"),
  )
  expect dated([one, other], [1, 2]).names() == ["{one} (#1)", "{other} (#2)"]
}

test "dates that can be told apart are left as they are" {
  dates: List<Text> = ["May", "may", "Ma y", "Máy", "May (#1)"]
  expect dated(dates, [1, 1, 1, 1, 1]).names() == dates
}

test "a figure is written without losing a digit" (figure: Figure) {
  expect Amount.read(amount_text(figure).replace(",", "").replace("−", "-")) == figure
}

test "a saved series reads back the same, unless it has been made to start at zero" {
  saved = json.encode(yearly([7, -99_999_999_999.999]))
  expect json.try_decode<Series>(saved) == yearly([7, -99_999_999_999.999])
  expect json.try_decode<Series>(saved.replace("7.000", "0")) is none
}
