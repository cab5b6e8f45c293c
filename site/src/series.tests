import ./helpers { yearly }

expect amount_text(0) == "0"
expect amount_text(1204.5) == "1,204.5"
expect amount_text(-0.05) == "−0.05"
expect amount_text(100_000_000_000) == "100,000,000,000"

test "a figure is written without losing a digit" (figure: Figure) {
  expect Amount.read(amount_text(figure).replace(",", "").replace("−", "-")) == figure
}

test "a saved series reads back the same, unless it has been made to start at zero" {
  saved = json.encode(yearly([7, -99_999_999_999.999]))
  expect json.try_decode<Series>(saved) == yearly([7, -99_999_999_999.999])
  expect json.try_decode<Series>(saved.replace("7.000", "0")) is none
}
