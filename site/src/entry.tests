import ./helpers { series_from }

// Each record that's read from the text, or else the complaint about it.
fn outcome(text: Str) -> Text {
  entered = read("", "", text) catch problem { return problem.message }
  entered.series.records.map(record => "{record.label}={plain(record.value)}").join(" ")
}

expect outcome("2001, 5\n\n 2002 ,−7.25 \n") == "2001=5 2002=-7.25"

expect outcome("May 1, 2026\t1,200\t\r\nMay 2, 2026\t12,345.6\t\r\n")
  == "May 1, 2026=1200 May 2, 2026=12345.6"

expect outcome("Year;Sales\n2001;5\n2002;0") == "2001=5 2002=0"
expect outcome("a,\"-1,200\"\na,3") == "a=-1200 a=3"

expect outcome("") == "Enter at least two records, one on each line."
expect outcome("a, 0\nb, 1").starts_with("The first figure can’t be 0")
expect outcome("a, 1\n".repeat(120)).starts_with("a=1")
expect outcome("a, 1\n".repeat(121)) == "That’s 121 records, and the chart holds 120."
expect outcome("a, 1\n\nb, 1,200").starts_with("Line 3 has more than two columns.")
expect outcome("a, 1\nb 2").starts_with("Line 2 needs a date and then a figure")
expect outcome("a, 1\n\"b, 2").starts_with("Line 2 has a stray quote")
expect outcome("a, 1\nb, 100000000000.001").starts_with("Line 2 is beyond 100 billion.")

test "a figure is refused rather than rounded or guessed at" {
  line = each("b\t1.2345", "b\t1,5", "b\t0,125", "b\t1.200,5", "b\t12%", "b\tn/a")
  expect outcome("a\t1\n{line}").starts_with("Line 2 needs a plain number")
  expect outcome("a;1\nb;1,200").starts_with("Line 2 needs a plain number")
}

test "a figure isn't cut in two at its thousands comma" {
  text = each("1,200\n1,350", "2001 1,200\n2002 1,350", "May, 950\nJune: $1,200")
  expect outcome(text).contains("could mean 1,200 or 200.")
}

test "a heading, a space, quotes or another line can show that a comma ends the date" {
  text = each("Date,Figure\n1,200\n2,350", "1, 200\n2, 350", "\"1\",200\n2,\"350\"")
  expect outcome(text) == "1=200 2=350"
  expect outcome("Week 1,200\rWeek 2,95\r") == "Week 1=200 Week 2=95"
}

test "between semicolons, a point that may mark thousands is refused" {
  expect outcome("2001;950\n2002;1.200").starts_with("Line 2 could mean 1200 or 1.2.")
  expect outcome("a;1.2340\nb;0.125\nc;1234.567") == "a=1.234 b=0.125 c=1234.567"
}

test "a first record with a missing figure isn't mistaken for headings" {
  expect outcome("2001, n/a\n2002, 5\n2003, 6").starts_with("Line 1 needs a plain number")
}

test "a heading's second cell may have digits, if it begins with a letter" {
  expect outcome("Year,CO2\n2020,414.2\n2021,416.4") == "2020=414.2 2021=416.4"
  name = each("Deaths per 100,000", "GDP (2015 US$)")
  expect outcome("Year\t{name}\n2020\t414.2\n2021\t416.4") == "2020=414.2 2021=416.4"
}

expect outcome("Month, 2026\nJan, 5\nFeb, 6") == "Month=2026 Jan=5 Feb=6"

const not_a_number = "needs a plain number such as 1200.5, with up to three decimals."
const heading_advice = "If it's a heading, delete it."

test "a first line that's neither a heading nor a record gets advice for both" {
  line = each("2019, n/a", "May, 12O", "Year,2015 prices")
  expect outcome("{line}\n2020, 5\n2021, 6") == "Line 1 {not_a_number} {heading_advice}"
  expect outcome("\n{line}\n2020, 5\n2021, 6") == "Line 2 {not_a_number} {heading_advice}"
}

test "no other line, and no other mistake, gets advice about a heading" {
  first = each("2020, 5", "Date,Figure")
  expect outcome("{first}\nYear,CO2\n2021, 6") == "Line 2 {not_a_number}"
  expect outcome("a, 100000000001\nb, 1") == "Line 1 is beyond 100 billion. Use a bigger unit."
}

test "what's written reads back the same" (first: Figure, middle: List<Figure>, last: Figure) {
  var entered = series_from(first, middle, last)
  entered.records[0].label =
    each("May", "May 1, 2026", "a;b", "the \"big\" day", "a\tb", "\u{feff}May")
  expect read(entered.title, entered.unit, write(entered.records)).series == entered
}

// The pieces of a date that a reader of columns might trip over.
table Piece       | text: Str {
  word            | "May"
  digit           | "7"
  space           | " "
  comma           | ","
  semicolon       | ";"
  tab             | "\t"
  quote           | "\""
  line_break      | "\n"
  carriage_return | "\r"
  byte_order_mark | "\u{feff}"
}

test "opening the editor and drawing again changes no record" (
  first: List<Piece>,
  last: List<Piece>,
  figure: Figure,
) {
  cells =
    [first, last].map(pieces => pieces.map(piece => piece.text).join("").replace("\"", "\"\""))
  typed = "\"{cells[0]}x\",1\n\"x{cells[1]}\",{figure}"
  entered = read("", "", typed).series
  expect entered.records.map(record => record.value) == [1, figure]
  expect read("", "", write(entered.records)).series == entered
}

// What a teacher or a spreadsheet may put between a date and its figure.
table Gap         | text: Str {
  comma           | ","
  comma_and_space | ", "
  semicolon       | ";"
  tab             | "\t"
  space           | " "
  hard_space      | "\u{a0}"
  colon           | ":"
  price           | ": £"
}

// 1200.5, 1,200.5 and 1.200,5.
type Notation = plain | english | continental

type Dating = undated | counted | weekly | quarterly | monthly | daily | yearly

table date_for(dating: Dating, count: Int) -> Text {
  :undated   | _ => ""
  :counted   | _ => "{count}"
  :weekly    | _ => "Week {count}"
  :quarterly | _ => "Q{count}"
  :monthly   | _ => "May-2{count}"
  :daily     | _ => "{count}/5/26"
  :yearly    | _ => "200{count}"
}

data Style { dating: Dating, gap: Gap, notation: Notation, has_heading: Bool }

fn Style.line(self, date: Str, figure: Str) -> Text {
  if @dating == :undated { "{figure}\n" } else { "{date}{@gap.text}{figure}\n" }
}

fn Style.write(self, figures: [Amount]) -> Text {
  var text = if @has_heading { @line("Date", "Sales") } else { "" }
  for i, figure in figures {
    english = amount_text(figure).replace("−", "-")
    written = match @notation {
      :plain => english.replace(",", "")
      :english => english
      :continental => english.replace(",", "_").replace(".", ",").replace("_", ".")
    }

    text.add(@line(date_for(@dating, i + 1), written))
  }

  text
}

// Whether there's only one way to take these figures, so that they mustn't be refused.
fn Style.is_clear(self, figures: [Amount]) -> Bool {
  @dating != :undated and match (@gap, @notation) {
    (:tab, :plain) | (:tab, :english) | (:comma_and_space, :plain) => true
    (:comma, :plain) => @has_heading or @dating is not (:counted | :weekly)
    (:semicolon, :plain) => figures.all(figure => figure.units % 10 == 0)
    else => false
  }
}

type Digits = Int where -9999 <= it <= 9999

test "however figures are written, they're read as they were meant or else refused" (
  first: Digits,
  last: Digits,
  dating: Dating,
  has_heading: Bool,
) {
  for gap in Gap.all {
    for notation in Notation.all {
      // Only semicolons give this notation away. Elsewhere, figures are read the English way.
      if notation == :continental and (gap != :semicolon or dating == :undated) { continue }
      style = Style { dating, gap, notation, has_heading }
      for scale in [1, 10, 1000, 100_100, 10_000_000] {
        meant = [first, last].map(digits => Amount.units(digits * scale))
        entered = read("", "", style.write(meant)) catch _ {
          expect first == 0 or not style.is_clear(meant)
          continue
        }

        expect entered.series.records.map(record => Amount(record.value)) == meant
      }
    }
  }
}

// The pieces of a first line's cells. Some sit at the ends of the alphabet, or just beyond them.
table Scrap | text: Str     | starts_with_letter: Bool | has_digit: Bool {
  capital_a | "A"           | true                     | false
  capital_z | "Z"           | true                     | false
  small_a   | "a"           | true                     | false
  small_z   | "z"           | true                     | false
  formula   | "CO2"         | true                     | true
  rate      | "per 100,000" | true                     | true
  number    | "19"          | false                    | true
  basis     | "(2015 US$)"  | false                    | true
  accented  | "É"           | false                    | false
  at_sign   | "@"           | false                    | false
  bracket   | "["           | false                    | false
  backtick  | "`"           | false                    | false
  brace     | "\{"          | false                    | false
}

type Cell = List<Scrap> where 1 <= it.size <= 3

test "a first line is skipped as a heading, read as a record, or refused with a way out" (
  left: Cell,
  right: Cell,
) {
  gap = each(",", ";", "\t")
  cells: List<Text> = [left, right].map(cell => cell.map(scrap => scrap.text).join(""))
  line = cells.map(cell => if cell.contains(gap) { "\"{cell}\"" } else { cell }).join(gap)
  text = "{line}\n2020{gap}5\n2021{gap}6"

  could_be_a_date = left.any(scrap => scrap.has_digit)
  could_be_a_figure = right.any(scrap => scrap.has_digit) and not right[0].starts_with_letter
  if not could_be_a_date and not could_be_a_figure {
    expect outcome(text) == "2020=5 2021=6" and read("", "", text).headings == cells
  } else if right.all(scrap => scrap == :number) {
    expect outcome(text) == "{cells[0]}={cells[1]} 2020=5 2021=6"
    expect read("", "", text).headings == []
  } else {
    expect outcome(text) == "Line 1 {not_a_number} {heading_advice}"
  }
}

test "no text makes the reader panic" (text: Text) { expect outcome(text) != "" }

test read_figure {
  " 420.125 "         => 420.125
  "−7,000"            => -7000
  "-100000000000"     => -100_000_000_000
  "0"                 => 0
  ""                  => none
  "abc"               => none
  "420,5"             => none
  "420.0001"          => none
  "100000000001"      => none
  "-100000000000.001" => none
}

test "a figure by itself is read back, however the page writes it" (figure: Figure) {
  expect read_figure(plain(figure)) == figure and read_figure(amount_text(figure)) == figure
}
