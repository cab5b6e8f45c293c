// Turns a frame's fractions into SVG coordinates, outlines and labels that fit.
import unicode
import ./frame { Frame, Shape, mix }

// Roughly how wide and how tall one digit of a label is.
const char_width = 7.6
const line_height = 16.0

// Dates are all on one line, so they need more than a word's space to keep them apart.
const date_gap = 8.0
const value_gap = 2.0
const longest_label = 14

// How far a label may reach past either side of the plot.
const overhang = 6.0

// The plot's place within the picture.
pub data Area { left: F64, top: F64, width: F64, height: F64 }

pub fn plot_area(width: F64, height: F64, shown: Frame) -> Area {
  left = 18.0 + shown.gutter * char_width
  Area { left, top: 22.0, width: width - left - 8.0, height: height - 52.0 }
}

pub fn Area.x(self, fraction: F64) -> F64 { (@left + fraction * @width).round_to(2) }

pub fn Area.y(self, fraction: F64) -> F64 { (@top + (1.0 - fraction) * @height).round_to(2) }

// The right side of a balloon, as two curves from its foot to its crown. Each point is a fraction
// of its half width and of its height. A bar has the same points, all pushed out to the full width.
const balloon_side = [
  (0.1, 0.0), (0.25, 0.16), (1.0, 0.38), (1.0, 0.68), (1.0, 0.87), (0.56, 1.0), (0.0, 1.0),
]

// The path of a bar, a balloon, or anything in between.
pub fn Area.outline(self, shape: Shape, shown: Frame) -> Text {
  right = @side(shape, shown, 1.0)
  left = @side(shape, shown, -1.0).reversed()
  "M {right[0]} C {right[1..].join(" ")} L {left[0]} C {left[1..].join(" ")} Z"
}

fn Area.side(self, shape: Shape, shown: Frame, direction: F64) -> List<Text> {
  balloon_side.map(((out, up)) => {
    x = shape.center + direction * mix(1.0, out, shown.roundness) * shape.width / 2.0
    "{@x(x)},{@y(mix(shown.base, shape.tip, up))}"
  })
}

// `index` says which of the chart's marks a label belongs to. `x` is its center, and `y` its foot.
pub data Label { key index: Int, text: Text, x: F64, y: F64, width: F64, is_squeezed: Bool = false }

// The darker marks always get their figures, and the others get theirs where there's room.
pub fn Area.place_values(
  self,
  values: [Text],
  shapes: [Shape],
  base: F64,
  darker: (Int, Int),
) -> List<Label> {
  require values.size == shapes.size and values.size >= 2

  var labels = List.filled_by(values.size, index => {
    (text, shape) = (values[index], shapes[index])
    width = F64(text.char_count()) * char_width
    Label { index, text, x: @center(shape, width), y: @y(max(shape.tip, base)) - 6.0, width }
  })

  // If those two would collide, the higher one moves up, and the other down if that isn't enough.
  (upper, lower) = if labels[darker.0].y <= labels[darker.1].y {
    darker
  } else {
    (darker.1, darker.0)
  }

  if upper != lower and not labels[upper].is_clear_of(labels[lower], value_gap) {
    labels[upper].y = min(labels[upper].y, max(labels[lower].y - line_height, line_height))
    labels[lower].y = max(labels[lower].y, labels[upper].y + line_height)
  }

  @thin_out(labels, shapes, value_gap, [upper, lower])
}

pub fn Area.place_dates(self, dates: [Text], shapes: [Shape]) -> List<Label> {
  require dates.size == shapes.size and dates.size >= 2

  in_full = @date_labels(dates, shapes)
  if in_full[1..].all(label => label.is_clear_of(in_full[label.index - 1], date_gap)) {
    return in_full
  }

  @thin_out(@date_labels(shortened(dates), shapes), shapes, date_gap, [0])
}

// One that's wider than the plot is squeezed, or the picture's edge could cut through a number.
fn Area.date_labels(self, texts: [Text], shapes: [Shape]) -> List<Label> {
  List.filled_by(texts.size, index => {
    needed = date_width(texts[index])
    width = min(needed, @width + 2.0 * overhang)
    (x, y) = (@center(shapes[index], width), @y(0.0) + 21.0)
    Label { index, text: texts[index], x, y, width, is_squeezed: width < needed }
  })
}

fn date_width(date: Str) -> F64 {
  var width = 0.0
  for char in date.chars { width += width_of(char) }
  width
}

// These err on the wide side, since the font depends on the device.
fn width_of(char: Char) -> F64 {
  match char {
    ' ' | ',' | '.' | '/' | 'i' | 'j' | 'l' | 'f' | 'r' | 't' => 5.0
    'm' | 'w' | 'M' | 'W' | '%' | '@' | 'Æ' | 'Œ' | 'Ж'..='Я' => 13.2
    '0'..='9' | 'a'..='z' | '-' | 'ç'..='ÿ' => char_width
    '!'..='\u{7ff}' => 10.2         // Capitals, and other alphabets.
    '\u{800}'..='\u{ffff}' => 13.2  // Chinese, Japanese, Korean and the ellipsis.
    else => 17.0                    // Emoji.
  }
}

// Keeps the `wanted` labels. Then it keeps those at the ends, and evenly spaced ones, if they fit.
fn Area.thin_out(self, labels: [Label], shapes: [Shape], gap: F64, wanted: [Int]) -> List<Label> {
  widest = labels.map(label => label.width).max() else 0.0
  spacing = (shapes[1].center - shapes[0].center) * @width
  stride = ((widest + gap) / spacing).ceil().to_int_clamped(1)
  ends = [labels[0], labels[labels.size - 1]]

  var kept = labels.filter(label => wanted.has(label.index))
  for label in ends + labels.filter(label => label.index % stride == 0) {
    if kept.all(other => label.is_clear_of(other, gap)) { kept.push(label) }
  }

  kept.sorted_by(label => label.index)
}

// A label near either edge is moved in, so that it isn't cut off.
fn Area.center(self, shape: Shape, label_width: F64) -> F64 {
  inset = label_width / 2.0 - overhang
  max(min(@x(shape.center), @x(1.0) - inset), @x(0.0) + inset)
}

fn Label.is_clear_of(self, other: Label, gap: F64) -> Bool {
  (@x - other.x).abs() >= (@width + other.width) / 2.0 + gap
}

// Shortens long dates, but never so that different ones look alike.
fn shortened(dates: [Text]) -> List<Text> {
  short = dates.map(date => clipped(date))

  // The dots are easily taken for a space, so they aren't enough to tell two dates apart.
  looks = short.map(date => unicode.words(date.replace("…", " ")).join(" "))
  if Set.of(looks).size == Set.of(dates).size { short } else { without_shared_words(dates) }
}

// Drops words that all the dates end or start with, until they fit or there are no more.
fn without_shared_words(dates: [Text]) -> List<Text> {
  var kept = dates.map(date => date[..]), before = "", after = ""
  while kept.any(date => date.char_count() > longest_label) {
    ends = kept.map(date => date.cut_last(' '))
    starts = kept.map(date => date.cut(' '))
    if ends.all(((_, last)) => last is not none and last == ends[0].1) {
      kept = ends.map(((rest, _)) => rest)
      after = "…"
    } else if starts.all(((first, rest)) => rest is not none and first == starts[0].0) {
      kept = starts.filter_map(((_, rest)) => rest)
      before = "…"
    } else {
      break
    }
  }

  kept.map(date => "{before}{date}{after}")
}

// A long date loses its middle, since its end is often the year. The end takes in the whole of a
// number that it would cut, and the start leaves one out.
fn clipped(date: Str) -> Text {
  if date.char_count() <= longest_label { return date }
  chars = date.chars.list()
  var to = chars.size - (longest_label / 2 - 1)
  while cuts_a_number(chars, to) { to -= 1 }
  var from = max(longest_label - 1 - (chars.size - to), 0)
  while cuts_a_number(chars, from) { from -= 1 }

  var kept = ""
  for position, char in chars {
    if position < from or position >= to {
      kept.push_char(char)
    } else if position == from {
      kept.add("…")
    }
  }

  kept
}

// Whether a cut just before this position would fall within a number, such as 16, 10.5 or 1,200.
fn cuts_a_number(chars: [Char], position: Int) -> Bool {
  is_in_number(chars, position - 1) and is_in_number(chars, position)
}

fn is_in_number(chars: [Char], position: Int) -> Bool {
  if chars.get(position) is some('.' | ',') {
    is_digit(chars.get(position - 1)) and is_digit(chars.get(position + 1))
  } else {
    is_digit(chars.get(position))
  }
}

fn is_digit(char: Char?) -> Bool { char is some(given) and unicode.is_digit(given) }
