// Measures a mark from its SVG path alone, knowing nothing of the code that drew it.

// A height or an area, which is negative if the mark hangs down. Coordinates are rounded to a
// hundredth, so it may be out by as much as `error`.
pub data Ink { size: F64, error: F64 }

type Point = (F64, F64)

// A path goes up one side from the foot in two curves, and down the other in two more.
pub fn ink_of(path: Str, is_balloon: Bool) -> Ink {
  points = points_of(path)
  height = points[0].1 - points[6].1
  if not is_balloon { return Ink { size: height, error: 0.0101 } }

  edge = [0, 3, 7, 10].flat_map(start => along_curve(points[start..start + 4]))
  var area = 0.0
  for i, (x, y) in edge {
    (next_x, next_y) = edge[(i + 1) % edge.size]
    area += ((x + next_x) / 2.0 - edge[0].0) * (y - next_y)
  }

  width = points[3].0 - points[10].0
  Ink { size: area, error: 0.0101 * (width + height.abs() + 0.02) }
}

pub fn points_of(path: Str) -> List<(F64, F64)> {
  var points = List<Point>()
  for word in path.words() {
    (x, some(y)) = word.cut(',') else continue
    points.push(
      (x.to_float() else panic("a point has an x"), y.to_float() else panic("a point has a y"))
    )
  }

  points
}

fn along_curve(controls: [Point]) -> List<Point> {
  List.filled_by(9, step => {
    t = F64(step) / 8.0
    u = 1.0 - t
    var x = 0.0, y = 0.0
    for i, weight in [u * u * u, 3.0 * u * u * t, 3.0 * u * t * t, t * t * t] {
      x += weight * controls[i].0
      y += weight * controls[i].1
    }

    (x, y)
  })
}

// Whether the change from one mark to the other could be this percentage, to the nearest tenth.
pub fn shows_change(first: Ink, last: Ink, percent: F64) -> Bool {
  change = percent / 100.0
  slack =
    last.error + first.error * (1.0 + change.abs()) + 0.0005 * (first.size.abs() + first.error)
  (last.size - first.size - change * first.size.abs()).abs() <= slack
}

// Whether the variation between these two marks could be this percentage, to the nearest tenth.
pub fn shows_variation(largest: Ink, smallest: Ink, percent: F64) -> Bool {
  variation = percent / 100.0
  furthest = max(largest.size.abs(), smallest.size.abs())
  error = max(largest.error, smallest.error)
  slack = error * (2.0 + variation) + 0.0005 * (furthest + error)
  (largest.size - smallest.size - variation * furthest).abs() <= slack
}

pub fn Ink.could_equal(self, other: Ink) -> Bool {
  (@size - other.size).abs() <= @error + other.error
}

const bar =
  "M 30,90 C 30,90 30,70 30,60 30,50 30,40 30,40 L 10,40 C 10,40 10,50 10,60 10,70 10,90 10,90 Z"

expect ink_of(bar, false).size == 50.0 and ink_of(bar, true).size == 1000.0
expect shows_change(ink_of(bar, false), Ink { size: 75.0, error: 0.01 }, 50.0)
expect not shows_change(ink_of(bar, false), Ink { size: 75.0, error: 0.01 }, 50.2)
expect shows_variation(ink_of(bar, false), Ink { size: -100.0, error: 0.01 }, 150.0)
expect not shows_variation(ink_of(bar, false), Ink { size: -100.0, error: 0.01 }, 150.2)
