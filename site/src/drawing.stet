// Turns a frame's fractions into SVG coordinates and outlines.
import ./frame { Frame, Shape, mix }

// Roughly how wide one digit of a label is.
pub const char_width = 7.6

// The plot's place within the picture.
pub data Area { left: F64, top: F64, width: F64, height: F64 }

pub fn plot_area(width: F64, height: F64, shown: Frame) -> Area {
  left = 18.0 + shown.gutter * char_width
  Area { left, top: 22.0, width: width - left - 8.0, height: height - 52.0 }
}

pub fn Area.x(self, fraction: F64) -> F64 { (@left + fraction * @width).round_to(2) }

pub fn Area.y(self, fraction: F64) -> F64 { (@top + (1.0 - fraction) * @height).round_to(2) }

// The right side of a balloon, as two curves from its foot to its crown. Each point is a fraction
// of its half width and of its height. A bar has the same points, all pushed out to the full width.
const balloon_side = [
  (0.1, 0.0), (0.25, 0.16), (1.0, 0.38), (1.0, 0.68), (1.0, 0.87), (0.56, 1.0), (0.0, 1.0),
]

// The path of a bar, a balloon, or anything in between.
pub fn Area.outline(self, shape: Shape, shown: Frame) -> Text {
  right = @side(shape, shown, 1.0)
  left = @side(shape, shown, -1.0).reversed()
  "M {right[0]} C {right[1..].join(" ")} L {left[0]} C {left[1..].join(" ")} Z"
}

fn Area.side(self, shape: Shape, shown: Frame, direction: F64) -> List<Text> {
  balloon_side.map(((out, up)) => {
    x = shape.center + direction * mix(1.0, out, shown.roundness) * shape.width / 2.0
    "{@x(x)},{@y(mix(shown.base, shape.tip, up))}"
  })
}
