fn evenly_spaced(count: Size) -> List<Shape> {
  List.filled_by(count, i => Shape {
    center: (F64(i) + 0.5) / F64(count),
    width: 0.1,
    tip: 1.0,
    presence: 1.0,
  })
}

// Which of six evenly spaced marks get a label.
fn labeled(text: Text, width: F64) -> List<Int> {
  area = Area { left: 0.0, top: 0.0, width, height: 100.0 }
  place_values(area, List.filled(6, text), evenly_spaced(6), 0.0, (0, 5)).map(label => label.index)
}

expect labeled("2026", 600.0) == [0, 1, 2, 3, 4, 5]
expect labeled("2026", 150.0) == [0, 2, 5]
expect labeled("September 2026", 330.0) == [0, 5]

type Digits = Int where 1 <= it <= 21
type Percent = Int where 0 <= it <= 100
type Bars = List<(Digits, Percent)> where 2 <= it.size <= 120

test "the darker marks get their figures, and no figure touches another or leaves the plot" (
  bars: Bars,
  one: u8,
  other: u8,
) {
  darker = (Int(one) % bars.size, Int(other) % bars.size)
  values = bars.map(((digits, _)) => "8".repeat(digits))
  var shapes = evenly_spaced(bars.size)
  for i, (_, height) in bars { shapes[i].tip = F64(height) / 100.0 }

  area = Area { left: 0.0, top: 22.0, width: each(160.0, 300.0, 620.0), height: 168.0 }
  labels = place_values(area, values, shapes, 0.0, darker)
  for index in [darker.0, darker.1] { expect labels.count(label => label.index == index) == 1 }
  for i, label in labels {
    expect label.text == values[label.index] and 13.0 <= label.y <= area.y(0.0)
    for earlier in labels[..i] {
      characters = F64(label.text.size + earlier.text.size)
      expect (label.x - earlier.x).abs() >= 3.8 * characters or (label.y - earlier.y).abs() >= 15.0
    }
  }
}

test "darker neighbors have their figures one above the other, with the taller's on top" {
  (tip, feet) = each((1.0, [32.0, 16.0]), (0.5, [67.0, 51.0]), (0.01, [116.0, 100.0]))
  var shapes = evenly_spaced(36)
  shapes[9].tip = tip - 0.01
  shapes[10].tip = tip
  area = Area { left: 0.0, top: 22.0, width: 300.0, height: 100.0 }
  labels = place_values(area, List.filled(36, "100"), shapes, 0.0, (10, 9))
  expect labels.filter(label => label.index is 9 | 10).map(label => label.y) == feet
}

test "both ends of a long series are dated on a phone, in any alphabet" {
  date = each("September 2026", "SEPTEMBER 2026", "Сентябрь 2026", "2026年12月31日")
  area = Area { left: 0.0, top: 0.0, width: 290.0, height: 100.0 }
  expect place_dates(area, List.filled(6, date), evenly_spaced(6)).map(label => label.index)
    == [0, 5]
}

test "a long date among short ones is written in full, if its neighbors leave it room" {
  dates: List<Text> = ["1", "2", "Thursday 12 June", "4", "5"]
  area = Area { left: 0.0, top: 0.0, width: 400.0, height: 100.0 }
  expect place_dates(area, dates, evenly_spaced(5)).map(label => label.text) == dates
}

table Word  | text: Str {
  weekday   | "Wednesday,"
  month     | "September"
  day       | "10"
  later_day | "20"
  year      | "2026"
}

type Words = List<Word> where it.size <= 4
type Middles = List<Words> where 2 <= it.size <= 12

test "different dates get different labels, which don't overlap" (
  start: Words,
  middles: Middles,
  end: Words,
) {
  dates = middles.map(
    middle => [start, middle, end].flat_map(words => words.map(word => word.text)).join(" ")
  )
  area = Area { left: 0.0, top: 0.0, width: each(270.0, 620.0), height: 100.0 }
  labels = place_dates(area, dates, evenly_spaced(dates.size))
  expect labels[0].index == 0
  if dates.all(date => date.char_count() <= 18) { expect labels.last()?.index == dates.size - 1 }
  for i, label in labels {
    date = dates[label.index]
    expect label.text.split_text("…").list().all(part => date.contains(part))
    expect label.text == date or dates.any(other => other.char_count() > 14)
    for earlier in labels[..i] {
      expect (earlier.text == label.text) == (dates[earlier.index] == date)
      expect earlier.x + earlier.width / 2.0 + 8.0 <= label.x - label.width / 2.0 + 0.01
    }
  }
}

table Piece | text: Str {
  letter    | "Q"
  week      | "Week of"
  month     | "September"
  day       | "2"
  later_day | "12"
  year      | "2026"
  decimal   | "10.5"
  thousands | "1,200"
  arabic    | "٢٠٢٦"
  serial    | "202606121030451"
}

type Pieces = List<Piece> where 1 <= it.size <= 5
type Phrases = List<Pieces> where 2 <= it.size <= 6

// The numbers in a text that's made of those pieces, with their points and commas.
fn numbers_in(text: Str) -> List<Text> {
  var spaced = ""
  for char in text.chars {
    spaced.push_char(if char is 'a'..='z' | 'A'..='Z' | '-' | '…' { ' ' } else { char })
  }

  spaced.words().list().map(word => Text(word))
}

// The dots stand where a space would, so a reader can miss them.
fn at_a_glance(text: Str) -> Text { text.replace("…", " ").words().list().join(" ") }

test "no date is drawn with a number that it hasn't got, or like another, or short of its room" (
  phrases: Phrases,
) {
  joint = each(" ", "-")
  dates = phrases.map(pieces => pieces.map(piece => piece.text).join(joint))
  area = Area { left: 0.0, top: 0.0, width: each(270.0, 620.0, 1500.0), height: 100.0 }
  labels = place_dates(area, dates, evenly_spaced(dates.size))
  for i, label in labels {
    date = dates[label.index]
    for number in numbers_in(label.text) { expect numbers_in(date).has(number) }
    expect -6.01 <= label.x - label.width / 2.0 and label.x + label.width / 2.0 <= area.width + 8.0
    for earlier in labels[..i] {
      expect at_a_glance(earlier.text) != at_a_glance(label.text) or dates[earlier.index] == date
    }
  }

  if dates.all(date => date_width(date) + 8.1 <= area.width / F64(dates.size)) {
    expect labels.map(label => label.text) == dates
  }
}
