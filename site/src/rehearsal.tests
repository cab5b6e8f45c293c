import ./helpers { SmallFigures, series_from, small_series, yearly }
import ./series { Figure }

test "to sell a collapse, he crops to the one bad patch and exaggerates it" {
  found = rehearse(yearly([100, 120, 150, 140, 130, 170]), :collapsing)
  expect found.crop == Crop { from: 2, to: 5 }
  expect found.best.tricks == [:crop, :shorten, :inflate]
  expect found.tried.size == 24

  // The axis starts at 126, so the symbols are 24 and 4 tall, and their areas are 576 and 16.
  expect found.best.seen.change == -972
}

test "to sell a falling series as soaring, he adds it up" {
  expect rehearse(yearly([90, 80, 70, 60, 50]), :soaring).best.tricks
    == [:total, :shorten, :inflate]
}

test "to sell steadiness, he finds a flat run, and not just one with equal ends" {
  found = rehearse(yearly([10, 90, 10, 50, 51, 53]), :steady)
  expect found.crop == Crop { from: 3, to: 6 }
  expect found.best.tricks == [:crop, :stretch]
}

test "he turns the axis over only when nothing else sells" {
  rising = yearly([10, 20, 30, 40])
  expect rehearse(rising, :collapsing).best.tricks.has(:flip)
  expect rehearse(rising, :collapsing).tried.size == 48
  expect not rehearse(rising, :soaring).tried.any(attempt => attempt.tricks.has(:flip))
}

test "a chart that only just convinces keeps the axis the right way up" {
  // No axis can be cut under a zero, so the best that he can do is to square 0.707 or 0.708.
  expect rehearse(yearly([1000, 0, 707]), :collapsing).best.seen.change == -500
  expect rehearse(yearly([1000, 0, 707]), :collapsing).best.tricks == [:inflate]
  expect rehearse(yearly([1000, 0, 708]), :collapsing).tried.size == 24
}

test "he plays no trick if the honest chart can't be beaten" {
  expect rehearse(yearly([5, 5, 5, 5]), :steady).best.tricks == []
}

test "he doesn't try cropping a series of three" {
  expect rehearse(yearly([1, 2, 3]), :soaring).tried.size == 12
}

test "a crop never starts at zero" {
  expect rehearse(yearly([9, 0, 1, 2, 8]), :soaring).crop == Crop { from: 2, to: 5 }
}

test "a crop keeps a third of a long series" {
  figures = yearly([9, 9, 9, 9, 8, 1, 5, 20, 9, 9])
  expect rehearse(figures, :soaring).crop == Crop { from: 5, to: 10 }
}

test "his pick heads the ranking" (
  first: Figure,
  middle: List<Figure>,
  last: Figure,
  pitch: Pitch,
) {
  found = rehearse(series_from(first, middle, last), pitch)
  expect found.ranked()[0] == found.best
  expect found.tried.any(attempt => attempt.tricks.is_empty())
}

// Every set of tricks, each in the order that he plays them.
fn every_mix() -> List<List<Trick>> {
  List.filled_by(
    1 << Trick.all.size,
    bits => Trick.all.filter(trick => (bits >> Int(trick)) % 2 == 1),
  )
}

test "he tries every mix that's open to him, once each" (numbers: SmallFigures, pitch: Pitch) {
  figures = small_series(numbers)
  tried = rehearse(figures, pitch).tried
  is_desperate = tried.any(attempt => attempt.tricks.has(:flip))
  allowed = every_mix().filter(mix => {
    (figures.records.size > 3 or not mix.has(:crop))
      and (is_desperate or not mix.has(:flip))
      and not (mix.has(:shorten) and mix.has(:stretch))
  })

  expect tried.size == allowed.size
  for mix in allowed { expect tried.any(attempt => attempt.tricks == mix) }
}

// A plain model of how well a run of honest bars sells a claim, in tenths of a percent.
fn model_strength(run: [F64], pitch: Pitch) -> F64 {
  var least = run[0], most = run[0]
  for value in run {
    least = min(least, value)
    most = max(most, value)
  }

  rise = (1000.0 * (run[run.size - 1] - run[0]) / run[0].abs()).round()
  match pitch {
    :soaring => rise
    :collapsing => -rise
    :steady => -(1000.0 * (most - least) / max(most, -least)).round()
  }
}

test "his crop is the strongest, then the longest, then the earliest" (
  numbers: SmallFigures,
  pitch: Pitch,
) {
  figures = small_series(numbers)
  values = figures.records.map(record => F64(record.value.units))
  var expected = Crop { from: 0, to: values.size }
  var to_beat: (F64, Int)? = none
  for from in 0..values.size {
    for to in from + 3..=values.size {
      if values[from] == 0.0 or to - from == values.size or 3 * (to - from) < values.size {
        continue
      }

      merit = (model_strength(values[from..to], pitch), to - from)
      if to_beat is some(best) and merit <= best { continue }
      expected = Crop { from, to }
      to_beat = merit
    }
  }

  expect rehearse(figures, pitch).crop == expected
}
