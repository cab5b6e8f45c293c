import ./helpers { yearly }
import ./tricks { Trick }

const sales = yearly([10, 40, 20, 50])

fn framed(played: [Trick]) -> Frame {
  of(chart.plot(sales, chart.Crop { from: 1, to: 3 }, played), sales)
}

fn rounded(numbers: [F64]) -> List<F64> { numbers.map(number => number.round_to(6)) }

test "honest bars are evenly spaced, and as tall as their values" {
  expect rounded(framed([]).shapes.map(shape => shape.center)) == [0.125, 0.375, 0.625, 0.875]
  expect rounded(framed([]).shapes.map(shape => shape.tip)) == [0.2, 0.8, 0.4, 1.0]
}

test "cropped bars slide off each side as they fade" {
  expect rounded(framed([:crop]).shapes.map(shape => shape.center)) == [-0.25, 0.25, 0.75, 1.25]
  halfway = blend(framed([]), framed([:crop]), 0.5)
  expect halfway.shapes.map(shape => shape.presence) == [0.5, 1.0, 1.0, 0.5]
}

test "a balloon that's four times as tall is four times as wide" {
  shapes = framed([:inflate]).shapes
  expect rounded([shapes[1].width / shapes[0].width]) == [4.0]
}

test "a shortened axis keeps huge figures that barely differ in proportion" {
  huge = yearly([99_999_999_999, 99_999_999_999.002])
  shown = of(chart.plot(huge, chart.uncropped(huge), [:shorten]), huge)
  expect shown.base == 0.0 and rounded(shown.shapes.map(shape => shape.tip)) == [0.333333, 1.0]
}

test "a bar stays level with its value while the axis moves" {
  moving = blend(framed([:stretch]), framed([each(Trick.shorten, Trick.flip)]), each(0.0, 0.3))
  expect rounded(moving.shapes.map(shape => shape.tip))
    == rounded(sales.records.map(record => moving.scale.at(record.value.units)))
}

test "an interrupted morph still ends exactly on its target" {
  interrupted = blend(framed([]), framed([:total, :inflate]), 0.3)
  expect blend(interrupted, framed([]), 1.0) == framed([])
}

fn tick_label(value: Amount) -> Text { Tick { value: value.units, presence: 1.0 }.label() }

expect tick_label(500_000) == "500,000"
expect tick_label(-2_500_000) == "−2.5M"
expect tick_label(2_500_001) == "2,500,001"
expect tick_label(20_000_000_000) == "20B"
