// Turns a frame's fractions into SVG coordinates, outlines and labels that fit.
import ./frame { Frame, Shape, mix }

// Roughly how wide one character of a label is.
const char_width = 7.6
const longest_label = 12

// The plot's place within the picture.
pub data Area { left: F64, top: F64, width: F64, height: F64 }

pub fn plot_area(width: F64, height: F64, shown: Frame) -> Area {
  left = 18.0 + shown.gutter * char_width
  Area { left, top: 22.0, width: width - left - 8.0, height: height - 52.0 }
}

pub fn Area.x(self, fraction: F64) -> F64 { (@left + fraction * @width).round_to(2) }

pub fn Area.y(self, fraction: F64) -> F64 { (@top + (1.0 - fraction) * @height).round_to(2) }

// The right side of a balloon, as two curves from its foot to its crown. Each point is a fraction
// of its half width and of its height. A bar has the same points, all pushed out to the full width.
const balloon_side = [
  (0.1, 0.0), (0.25, 0.16), (1.0, 0.38), (1.0, 0.68), (1.0, 0.87), (0.56, 1.0), (0.0, 1.0),
]

// The path of a bar, a balloon, or anything in between.
pub fn Area.outline(self, shape: Shape, shown: Frame) -> Text {
  right = @side(shape, shown, 1.0)
  left = @side(shape, shown, -1.0).reversed()
  "M {right[0]} C {right[1..].join(" ")} L {left[0]} C {left[1..].join(" ")} Z"
}

fn Area.side(self, shape: Shape, shown: Frame, direction: F64) -> List<Text> {
  balloon_side.map(((out, up)) => {
    x = shape.center + direction * mix(1.0, out, shown.roundness) * shape.width / 2.0
    "{@x(x)},{@y(mix(shown.base, shape.tip, up))}"
  })
}

// Blanks enough of a row of labels for the rest to fit across the plot. The two ends always stay.
pub fn Area.thinned(self, labels: [Text]) -> List<Text> {
  longest = labels.map(label => label.char_count()).max() else 0
  needed = F64(longest + 1) * char_width * F64(labels.size)
  stride = (needed / @width).ceil().to_int_clamped(1)
  last = labels.size - 1
  List.filled_by(labels.size, i => {
    is_kept = i == 0 or i == last or (i % stride == 0 and last - i >= stride)
    if is_kept { labels[i] } else { "" }
  })
}

// Where to center a label, so that one at either end isn't cut off.
pub fn Area.label_x(self, center: F64, label: Str) -> F64 {
  half = F64(label.char_count()) * char_width / 2.0
  max(min(@x(center), @x(1.0) + 6.0 - half), @left - 6.0 + half)
}

pub fn clipped(label: Str) -> Text {
  if label.char_count() <= longest_label { return label }
  var start = ""
  for char in label.chars {
    if start.char_count() < longest_label - 1 { start.push_char(char) }
  }

  "{start}…"
}
