// Turns a frame's fractions into SVG coordinates, outlines and labels that fit.
import ./frame { Frame, Shape, mix }

// Roughly how wide one character of a label is.
const char_width = 7.6
const label_gap = 2.0
const longest_label = 14

// The plot's place within the picture.
pub data Area { left: F64, top: F64, width: F64, height: F64 }

pub fn plot_area(width: F64, height: F64, shown: Frame) -> Area {
  left = 18.0 + shown.gutter * char_width
  Area { left, top: 22.0, width: width - left - 8.0, height: height - 52.0 }
}

pub fn Area.x(self, fraction: F64) -> F64 { (@left + fraction * @width).round_to(2) }

pub fn Area.y(self, fraction: F64) -> F64 { (@top + (1.0 - fraction) * @height).round_to(2) }

// The right side of a balloon, as two curves from its foot to its crown. Each point is a fraction
// of its half width and of its height. A bar has the same points, all pushed out to the full width.
const balloon_side = [
  (0.1, 0.0), (0.25, 0.16), (1.0, 0.38), (1.0, 0.68), (1.0, 0.87), (0.56, 1.0), (0.0, 1.0),
]

// The path of a bar, a balloon, or anything in between.
pub fn Area.outline(self, shape: Shape, shown: Frame) -> Text {
  right = @side(shape, shown, 1.0)
  left = @side(shape, shown, -1.0).reversed()
  "M {right[0]} C {right[1..].join(" ")} L {left[0]} C {left[1..].join(" ")} Z"
}

fn Area.side(self, shape: Shape, shown: Frame, direction: F64) -> List<Text> {
  balloon_side.map(((out, up)) => {
    x = shape.center + direction * mix(1.0, out, shown.roundness) * shape.width / 2.0
    "{@x(x)},{@y(mix(shown.base, shape.tip, up))}"
  })
}

// `index` says which of the chart's marks a label belongs to, and `x` is its center.
pub data Label { key index: Int, text: Text, x: F64 }

// Places as many evenly spaced labels as will fit. Those at the two ends are always placed.
pub fn Area.place(self, texts: [Text], shapes: [Shape]) -> List<Label> {
  require texts.size == shapes.size and texts.size >= 2

  labels = List.filled_by(texts.size, index => @label(index, texts[index], shapes[index]))
  (first, last) = (labels[0], labels[labels.size - 1])
  widest = texts.map(text => text.char_count()).max() else 0
  spacing = (shapes[1].center - shapes[0].center) * @width
  stride = ((F64(widest) * char_width + label_gap) / spacing).ceil().to_int_clamped(1)
  labels.filter(label => {
    is_end = label.index == first.index or label.index == last.index
    is_end or (label.index % stride == 0 and label.is_clear_of(first) and label.is_clear_of(last))
  })
}

// Dates may stay too long for both ends to fit, and then only the first is placed.
pub fn Area.place_dates(self, dates: [Text], shapes: [Shape]) -> List<Label> {
  labels = @place(shortened(dates), shapes)
  labels.filter(label => label.index == 0 or label.is_clear_of(labels[0]))
}

// A label near either edge is moved in, so that it isn't cut off.
fn Area.label(self, index: Int, text: Str, shape: Shape) -> Label {
  inset = half_width(text) - 6.0
  Label { index, text, x: max(min(@x(shape.center), @x(1.0) - inset), @x(0.0) + inset) }
}

fn Label.is_clear_of(self, other: Label) -> Bool {
  (@x - other.x).abs() >= half_width(@text) + half_width(other.text)
}

fn half_width(text: Str) -> F64 { F64(text.char_count()) * char_width / 2.0 }

// Shortens long dates, but never so that different ones look alike.
fn shortened(dates: [Text]) -> List<Text> {
  short = dates.map(date => clipped(date))
  if Set.of(short).size == Set.of(dates).size { short } else { without_shared_words(dates) }
}

// Drops words that all the dates end or start with, until they fit or there are no more.
fn without_shared_words(dates: [Text]) -> List<Text> {
  var kept = dates.map(date => date[..]), before = "", after = ""
  while kept.any(date => date.char_count() > longest_label) {
    ends = kept.map(date => date.cut_last(' '))
    starts = kept.map(date => date.cut(' '))
    if ends.all(((_, last)) => last is not none and last == ends[0].1) {
      kept = ends.map(((rest, _)) => rest)
      after = "…"
    } else if starts.all(((first, rest)) => rest is not none and first == starts[0].0) {
      kept = starts.filter_map(((_, rest)) => rest)
      before = "…"
    } else {
      break
    }
  }

  kept.map(date => "{before}{date}{after}")
}

// A long date loses its middle, since its end is often the year.
fn clipped(date: Str) -> Text {
  count = date.char_count()
  if count <= longest_label { return date }
  var kept = "", position = 0
  for char in date.chars {
    if position < longest_label / 2 or position > count - longest_label / 2 { kept.push_char(char) }
    if position == longest_label / 2 { kept.add("…") }
    position += 1
  }

  kept
}
