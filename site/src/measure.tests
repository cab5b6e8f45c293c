import ./helpers { yearly }
import ./series { Figure, max_records }
import ./tricks { Trick }

fn tricked(figures: Series, played: [Trick]) -> Chart {
  chart.plot(figures, chart.uncropped(figures), played)
}

expect real_change(yearly([300, 1, 400])) == 333
expect real_change(yearly([300, 1, 100])) == -667
expect real_change(yearly([-10, 20])) == 3000

// A half of a tenth is rounded away from zero.
expect real_change(yearly([2000, 2001])) == 1
expect real_change(yearly([2000, 1999])) == -1
expect real_change(yearly([2000, 2000.999])) == 0

expect real_variation(yearly([-10, -40, -20])) == 750
expect real_variation(yearly([10, -40, 0])) == 1250
expect real_variation(yearly([1999, 2000])) == 1

expect change_text(0) == "0%"
expect change_text(-5) == "−0.5%"
expect change_text(10_000_500) == "+1,000,050%"

test "a symbol that's twice as tall looks four times as big" {
  doubled = yearly([10, 20])
  expect impression(tricked(doubled, [])) == Impression { change: 1000, variation: 500 }
  expect impression(tricked(doubled, [:inflate])) == Impression { change: 3000, variation: 750 }
  expect gap(tricked(doubled, [:inflate]), doubled, :change) == 2000
  expect gap(tricked(doubled, [:inflate]), doubled, :variation) == 250
}

test "a symbol below zero still counts as a loss" {
  expect impression(tricked(yearly([10, -20]), [:inflate])).change == -5000
}

test "making a rise look like a fall counts both the rise and the fall" {
  rising = yearly([20, 80])
  expect impression(tricked(rising, [:flip])).change == -750
  expect gap(tricked(rising, [:flip]), rising, :change) == 3000 + 750
}

test "a hump between equal ends isn't a change, but it is a variation" {
  expect impression(tricked(yearly([10, 40, 10]), [])) == Impression { change: 0, variation: 750 }
}

test "a variation compares the earliest largest mark with the earliest smallest, as they're drawn" {
  tied = yearly([5, 9, 2, 9, 2])
  expect compared_marks(tricked(tied, []), :variation) == (1, 2)
  expect compared_marks(tricked(tied, [:flip]), :variation) == (2, 1)
  expect compared_marks(tricked(tied, [:total]), :variation) == (4, 0)
  expect compared_marks(tricked(yearly([1, -9, 4]), [:inflate]), :variation) == (2, 1)
  expect compared_marks(tricked(yearly([5, 5, 5]), []), :variation) == (0, 0)
}

test "the most extreme figures can be measured under any tricks" (played: List<Trick>) {
  extremes: List<Figure> = [100_000_000_000, -100_000_000_000, 0.001]
  for first in extremes {
    for rest in extremes {
      extreme = yearly(List.filled_by(max_records, i => if i == 0 { first } else { rest }))
      for gauge in Gauge.all {
        expect gap(tricked(extreme, played), extreme, gauge) >= 0
        expect gap(tricked(extreme, [:total, :flip, :stretch, :inflate]), extreme, gauge) >= 0
        expect gap(tricked(extreme, [:total, :stretch, :inflate]), extreme, gauge) >= 0
      }
    }
  }
}
