// Reads figures that were typed, or pasted from a spreadsheet. Anything that could be read in two
// ways, or would have to be rounded, is refused rather than guessed at.
import csv
import ./series { Amount, Figure, Record, Series, amount_text, max_records }

pub data Problem { message: Text }

// `headings` has the cells of a first row that was skipped because it names the columns.
pub data Entered { series: Series, headings: List<Text> }

// `written` is the row's line just as it was given, with its spaces and quotes.
data Row { line: Int, written: Text, cells: List<Text> }

pub fn read(title: Str, unit: Str, text: Str) -> Entered fails Problem {
  // Every row becomes a record or is reported as the heading, and no date with a digit is skipped.
  claim if succeeds and split_rows(text, separator_of(text)) returns given {
    if result.headings.is_empty() {
      result.series.records.size == given.size
    } else {
      result.series.records.size == given.size - 1 and result.headings == given[0].cells
    }
  }

  claim if succeeds and result.headings.first() is some(date) {
    every byte in date.bytes { byte is not '0'..='9' }
  }

  separator = separator_of(text)
  var rows = split_rows(text, separator)
  first_line = rows.first()?.line
  headings: List<Text> = if rows.first() is some(first) and is_heading(first) {
    rows.remove(0).cells
  } else {
    []
  }

  records = rows.map(row => read_record(row, separator, row.line == first_line))
  if separator == ',' and headings.is_empty() { refuse_cut_figures(rows) }

  if records.size < 2 {
    fail Problem { message: "Enter at least two records, one on each line." }
  }

  if records.size > max_records {
    fail Problem { message: "That’s {records.size} records, and the chart holds {max_records}." }
  }

  if records[0].value == 0 {
    fail Problem { message: "The first figure can’t be 0, since change is a percentage of it." }
  }

  name = if title.is_blank() { "Our figures" } else { title.trim() }
  Entered { series: Series { title: name, unit: unit.trim(), records }, headings }
}

// Writes records in a form that `read` reads back.
pub fn write(records: [Record]) -> Text {
  records.map(record => "{quoted(record.label)}, {plain(record.value)}").join("\n")
}

// Reads a figure that was typed by itself, where a comma can only mark thousands.
pub fn read_figure(text: Str) -> Figure? {
  typed = text.trim().replace("−", "-")
  Figure.of(try Amount.read(if has_thousands(typed) { typed.replace(",", "") } else { typed }))
}

pub fn plain(value: Amount) -> Text { amount_text(value).replace(",", "").replace("−", "-") }

// A byte order mark needs quotes too, since the reader drops one that starts the text.
fn quoted(label: Str) -> Text {
  has_delimiter = label.bytes.any(byte => byte is ',' | ';' | '\t' | '"' | '\n' | '\r')
  if not has_delimiter and not label.starts_with("\u{feff}") { return label }
  "\"{label.replace("\"", "\"\"")}\""
}

// A tab or a semicolon outside quotes wins over a comma, which may be part of a date or a number.
fn separator_of(text: Str) -> csv.Separator {
  var is_quoted = false, has_semicolon = false
  for byte in text.trim().bytes {
    if byte == '"' { is_quoted = not is_quoted }
    if is_quoted { continue }
    if byte == '\t' { return '\t' }
    if byte == ';' { has_semicolon = true }
  }

  if has_semicolon { ';' } else { ',' }
}

fn split_rows(text: Str, separator: csv.Separator) -> List<Row> {
  repaired = csv.repair(text, separator)
  lines = repaired.lines()
  var reader = csv.reader(repaired, separator)
  var rows = List<Row>()
  loop {
    has_row = reader.next() catch error {
      fail on_line(error.line, "has a stray quote or line break.")
    }

    if not has_row { return rows }
    var cells: List<Text> = reader.row.map(cell => Text(cell.trim()))
    while cells.last() == "" { _ = cells.pop() }
    if not cells.is_empty() {
      rows.push(Row { line: reader.line, written: lines[reader.line - 1], cells })
    }
  }
}

// A column of figures may have a name such as “CO2”, but “12O” is more likely a mistyped figure.
fn is_heading(row: Row) -> Bool {
  [date, figure] = row.cells else return false
  not has_digit(date) and (not has_digit(figure) or figure[0].is_letter())
}

fn has_digit(cell: Str) -> Bool { cell.bytes.any(byte => byte.is_digit()) }

fn read_record(row: Row, separator: csv.Separator, is_first_line: Bool) -> Record {
  if row.cells.size > 2 {
    fail on_line(row.line, "has more than two columns. Write 1200 rather than 1,200.")
  }

  if row.cells.size < 2 or row.cells[0] == "" {
    fail on_line(row.line, "needs a date and then a figure, as in “2026, 450”.")
  }

  // Between semicolons, a comma is usually a decimal mark, and a point may mark thousands.
  typed = row.cells[1].replace("−", "-")
  digits = if separator != ';' and has_thousands(typed) { typed.replace(",", "") } else { typed }
  amount = Amount.read(digits) else {
    advice = if is_first_line { " If it's a heading, delete it." } else { "" }
    fail on_line(
      row.line,
      "needs a plain number such as 1200.5, with up to three decimals.{advice}",
    )
  }

  if separator == ';' and typed.has('.') and has_thousands(unsigned(typed).replace(".", ",")) {
    readings = "{typed.replace(".", "")} or {plain(amount)}"
    fail on_line(row.line, "could mean {readings}. Leave out the point, or write {typed}0.")
  }

  value = Figure.of(amount) else fail on_line(row.line, "is beyond 100 billion. Use a bigger unit.")
  Record { label: row.cells[0], value }
}

// “Week 1,200” may be 200 in week 1, or a figure of 1,200 that has been cut in two. It's only taken
// as the first if another line, such as “Week 2,95”, shows that a bare comma ends the date.
fn refuse_cut_figures(rows: [Row]) {
  var doubts = List<Problem>()
  for row in rows {
    if not row.written.contains(row.cells.join(",")) { continue }
    joined = "{last_word(row.cells[0])},{row.cells[1]}"
    if not has_thousands(unsigned(joined)) { return }
    figure = row.cells[1]
    advice = "Write each line like “2026, 450”, or if it’s {figure}, add the heading “Date,Figure”."
    doubts.push(on_line(row.line, "could mean {joined} or {figure}. {advice}"))
  }

  if doubts.first() is some(doubt) { fail doubt }
}

// A date such as “Q1”, “May-26” or “1/5/26” is all one word, so its end can't start a figure.
fn last_word(date: Str) -> Str {
  gap = date.bytes.find_last_where(byte => {
    byte is not ('a'..='z' | 'A'..='Z' | '0'..='9' | '-' | '/' | '.')
  })

  if gap is some(position) { date[position + 1..] } else { date }
}

fn unsigned(number: Str) -> Str {
  number.strip_prefix("-") else number.strip_prefix("+") else number
}

// Whether a number's commas all mark thousands, as in 12,345.6.
fn has_thousands(number: Str) -> Bool {
  (whole, fraction) = number.cut('.')
  count = whole.replace(",", "").to_int() else return false
  count.with_commas() == whole and not (fraction else "").has(',')
}

fn on_line(line: Int, complaint: Str) -> Problem { Problem { message: "Line {line} {complaint}" } }
