import ./helpers { series_from, yearly }
import ./series { Figure }

test "to sell a collapse, he crops to the one bad patch and exaggerates it" {
  found = rehearse(yearly([100, 120, 150, 140, 130, 170]), :collapsing)
  expect found.crop == Crop { from: 2, to: 5 }
  expect found.best.tricks == [:crop, :shorten, :inflate]
  expect found.tried.size == 24

  // The axis starts at 126, so the symbols are 24 and 4 tall, and their areas are 576 and 16.
  expect found.best.seen.change == -972
}

test "to sell a falling series as soaring, he adds it up" {
  expect rehearse(yearly([90, 80, 70, 60, 50]), :soaring).best.tricks
    == [:total, :shorten, :inflate]
}

test "to sell steadiness, he finds a flat run, and not just one with equal ends" {
  found = rehearse(yearly([10, 90, 10, 50, 51, 53]), :steady)
  expect found.crop == Crop { from: 3, to: 6 }
  expect found.best.tricks == [:crop, :stretch]
}

test "he turns the axis over only when nothing else sells" {
  rising = yearly([10, 20, 30, 40])
  expect rehearse(rising, :collapsing).best.tricks.has(:flip)
  expect rehearse(rising, :collapsing).tried.size == 48
  expect not rehearse(rising, :soaring).tried.any(attempt => attempt.tricks.has(:flip))
}

test "he plays no trick if the honest chart can't be beaten" {
  expect rehearse(yearly([5, 5, 5, 5]), :steady).best.tricks == []
}

test "he doesn't try cropping a series of three" {
  expect rehearse(yearly([1, 2, 3]), :soaring).tried.size == 12
}

test "a crop never starts at zero" {
  expect rehearse(yearly([9, 0, 1, 2, 8]), :soaring).crop == Crop { from: 2, to: 5 }
}

test "a crop keeps a third of a long series" {
  figures = yearly([9, 9, 9, 9, 8, 1, 5, 20, 9, 9])
  expect rehearse(figures, :soaring).crop == Crop { from: 5, to: 10 }
}

test "his pick heads the ranking" (
  first: Figure,
  middle: List<Figure>,
  last: Figure,
  pitch: Pitch,
) {
  found = rehearse(series_from(first, middle, last), pitch)
  expect found.ranked()[0] == found.best
  expect found.tried.any(attempt => attempt.tricks.is_empty())
}
