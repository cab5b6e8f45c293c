import ./chart { Crop }
import ./helpers { Small, SmallFigures, series_from, small_series }
import ./ink { ink_of, shows_change }
import ./measure
import ./series { Amount, Figure, Series }
import ./tricks { Trick }

// This is far larger than any screen, so that rounding the coordinates hides next to nothing.
const poster = Area { left: 0.0, top: 0.0, width: 200_000.0, height: 100_000.0 }

fn expect_drawn_as_measured(figures: Series, played: [Trick], start: Figure? = none) {
  count = figures.records.size
  crop = if count > 3 and figures.records[1].value != 0 {
    Crop { from: 1, to: count - 1 }
  } else {
    chart.uncropped(figures)
  }

  plotted = chart.plot(figures, crop, played, axis_start: start)
  shown = frame.of(plotted, figures)
  inks = shown.shapes
    .filter(shape => shape.presence > 0.0)
    .map(shape => ink_of(poster.outline(shape, shown), played.has(:inflate)))
  expect shows_change(inks[0], inks[inks.size - 1], F64(measure.impression(plotted).change) / 10.0)

  // The first mark may be too small to judge by, so compare each with the largest as well.
  sizes = measure.sizes(plotted).map(size => F64(size))
  largest_size = sizes.map(size => size.abs()).max() else panic("a chart has a mark")
  largest = inks.max_by(mark => mark.size.abs()) else panic("a chart has a mark")
  expect inks.size == sizes.size and largest.size.abs() > 1000.0 * largest.error
  for i, mark in inks {
    expect (mark.size - sizes[i] / largest_size * largest.size.abs()).abs()
      <= mark.error + largest.error
  }
}

test "any figures are drawn at the sizes that are measured" (
  first: Figure,
  middle: List<Figure>,
  last: Figure,
  played: List<Trick>,
) {
  expect_drawn_as_measured(series_from(first, middle, last), played)
}

test "figures around zero are drawn at the sizes that are measured" (
  numbers: SmallFigures,
  played: List<Trick>,
) {
  expect_drawn_as_measured(small_series(numbers), played)
}

test "an axis with a given start is drawn at the sizes that are measured" (
  numbers: SmallFigures,
  played: List<Trick>,
  start: Small,
) {
  given = Figure(Amount.units(1000 * start - 1500))
  expect_drawn_as_measured(small_series(numbers), played + [:shorten], start: given)
}

test "huge figures that barely differ are drawn at the sizes that are measured" (
  numbers: SmallFigures,
  played: List<Trick>,
) {
  values: List<Figure> = numbers.map(number => Figure(99_999_999_999 + Amount.units(number)))
  expect_drawn_as_measured(helpers.yearly(values), played)
}
