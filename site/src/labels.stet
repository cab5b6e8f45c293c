// Places the figures above a chart's marks and the dates below them, so that none overlap.
import ./drawing { Area, char_width }
import ./frame { Shape }
import ./short_dates { shortened }

const line_height = 16.0

// Dates are all on one line, so they need more than a word's space to keep them apart.
const date_gap = 8.0
const value_gap = 2.0

// How far a label may reach past either side of the plot.
const overhang = 6.0

// `index` says which of the chart's marks a label belongs to. `x` is its center, and `y` its foot.
pub data Label { key index: Int, text: Text, x: F64, y: F64, width: F64, is_squeezed: Bool = false }

// The darker marks always get their figures, and the others get theirs where there's room.
pub fn place_values(
  area: Area,
  values: [Text],
  shapes: [Shape],
  base: F64,
  darker: (Int, Int),
) -> List<Label> {
  require values.size == shapes.size and values.size >= 2

  var labels = List.filled_by(values.size, index => {
    (text, shape) = (values[index], shapes[index])
    width = F64(text.char_count()) * char_width
    (x, y) = (center(area, shape, width), area.y(max(shape.tip, base)) - 6.0)
    Label { index, text, x, y, width }
  })

  // If those two would collide, the higher one moves up, and the other down if that isn't enough.
  (upper, lower) = if labels[darker.0].y <= labels[darker.1].y {
    darker
  } else {
    (darker.1, darker.0)
  }

  if upper != lower and not labels[upper].is_clear_of(labels[lower], value_gap) {
    labels[upper].y = min(labels[upper].y, max(labels[lower].y - line_height, line_height))
    labels[lower].y = max(labels[lower].y, labels[upper].y + line_height)
  }

  thin_out(area, labels, shapes, value_gap, [upper, lower])
}

// Dates are written in full if they all fit. Otherwise these are done, in this order:
// 1. Long dates are shortened, in the ways that short_dates.stet gives.
// 2. Any that's still wider than the plot is squeezed.
// 3. Those that have no room are left out.
pub fn place_dates(area: Area, dates: [Text], shapes: [Shape]) -> List<Label> {
  require dates.size == shapes.size and dates.size >= 2

  in_full = date_labels(area, dates, shapes)
  if in_full[1..].all(label => label.is_clear_of(in_full[label.index - 1], date_gap)) {
    return in_full
  }

  thin_out(area, date_labels(area, shortened(dates), shapes), shapes, date_gap, [0])
}

// One that's wider than the plot is squeezed, or the picture's edge could cut through a number.
fn date_labels(area: Area, texts: [Text], shapes: [Shape]) -> List<Label> {
  List.filled_by(texts.size, index => {
    needed = date_width(texts[index])
    width = min(needed, area.width + 2.0 * overhang)
    (x, y) = (center(area, shapes[index], width), area.y(0.0) + 21.0)
    Label { index, text: texts[index], x, y, width, is_squeezed: width < needed }
  })
}

fn date_width(date: Str) -> F64 {
  var width = 0.0
  for char in date.chars { width += width_of(char) }
  width
}

// These err on the wide side, since the font depends on the device.
fn width_of(char: Char) -> F64 {
  match char {
    ' ' | ',' | '.' | '/' | 'i' | 'j' | 'l' | 'f' | 'r' | 't' => 5.0
    'm' | 'w' | 'M' | 'W' | '%' | '@' | 'Æ' | 'Œ' | 'Ж'..='Я' => 13.2
    '0'..='9' | 'a'..='z' | '-' | 'ç'..='ÿ' => char_width
    '!'..='\u{7ff}' => 10.2         // Capitals, and other alphabets.
    '\u{800}'..='\u{ffff}' => 13.2  // Chinese, Japanese, Korean and the ellipsis.
    else => 17.0                    // Emoji.
  }
}

// Keeps the `wanted` labels. Then it keeps those at the ends, and evenly spaced ones, if they fit.
fn thin_out(area: Area, labels: [Label], shapes: [Shape], gap: F64, wanted: [Int]) -> List<Label> {
  widest = labels.map(label => label.width).max() else 0.0
  spacing = (shapes[1].center - shapes[0].center) * area.width
  stride = ((widest + gap) / spacing).ceil().to_int_clamped(1)
  ends = [labels[0], labels[labels.size - 1]]

  var kept = labels.filter(label => wanted.has(label.index))
  for label in ends + labels.filter(label => label.index % stride == 0) {
    if kept.all(other => label.is_clear_of(other, gap)) { kept.push(label) }
  }

  kept.sorted_by(label => label.index)
}

// A label near either edge is moved in, so that it isn't cut off.
fn center(area: Area, shape: Shape, label_width: F64) -> F64 {
  inset = label_width / 2.0 - overhang
  max(min(area.x(shape.center), area.x(1.0) - inset), area.x(0.0) + inset)
}

fn Label.is_clear_of(self, other: Label, gap: F64) -> Bool {
  (@x - other.x).abs() >= (@width + other.width) / 2.0 + gap
}
