import ./helpers { yearly }

const sales = yearly([10, 40, 30, 20, 50])
const middle = Crop { from: 1, to: 4 }

fn heights(chart: Chart) -> List<Amount> {
  chart.marks.map(mark => Amount.units(chart.axis.height_of(mark.plotted.units)))
}

expect heights(original(sales)) == [10, 40, 30, 20, 50]

test "cropping hides the records on both sides" {
  chart = plot(sales, middle, [:crop])
  expect heights(chart) == [40, 30, 20]
  expect chart.hidden.map(record => record.label) == ["2001", "2005"]
  expect chart.mark_at(0) is none and chart.mark_at(4) is none
  expect chart.mark_at(1)?.record == sales.records[1]
}

test "a running total adds up only the records that are shown" {
  expect heights(plot(sales, middle, [:total])) == [10, 50, 80, 100, 150]
  expect heights(plot(sales, middle, [:crop, :total])) == [40, 70, 90]
}

test "the axis is shortened to suit the records that are shown" {
  expect heights(plot(sales, middle, [:crop, :shorten])) == [24, 14, 4]
  expect heights(plot(sales, middle, [:shorten])) == [6, 36, 26, 16, 46]
}
