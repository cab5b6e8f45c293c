import ./helpers { yearly }
import ./ranges { Range, buried, cropped, record_count }

const sales = yearly([10, 40, 30, 20, 50])
const middle = Crop { from: 1, to: 4 }

fn heights(chart: Chart) -> List<Amount> {
  chart.marks.map(mark => Amount.units(chart.axis.height_of(mark.plotted.units)))
}

expect heights(original(sales)) == [10, 40, 30, 20, 50]

// The records in these ranges, one by one.
fn records_in(ranges: [Range], series: Series) -> List<Record> {
  records = ranges.flat_map(range => series.records[range.first..range.last + 1])
  expect records.size == record_count(ranges)
  records
}

fn labels(ranges: [Range], series: Series) -> List<Text> {
  records_in(ranges, series).map(record => record.label)
}

test "cropping hides the records on both sides" {
  chart = plot(sales, middle, [:crop])
  expect heights(chart) == [40, 30, 20]
  expect labels(cropped(sales, chart), sales) == ["2001", "2005"]
  expect chart.mark_at(0) is none and chart.mark_at(4) is none
  expect chart.mark_at(1)?.record == sales.records[1]
}

test "a running total adds up only the records that are shown" {
  expect heights(plot(sales, middle, [:total])) == [10, 50, 80, 100, 150]
  expect heights(plot(sales, middle, [:crop, :total])) == [40, 70, 90]
}

test "the axis is shortened to suit the records that are shown" {
  expect heights(plot(sales, middle, [:crop, :shorten])) == [24, 14, 4]
  expect heights(plot(sales, middle, [:shorten])) == [6, 36, 26, 16, 46]
}

test "a running total that passes through zero lists just the figures that can't be read" {
  swings = yearly([5, -5, 3, 0, 4])
  chart = plot(swings, middle, [:total])
  expect heights(chart) == [5, 0, 3, 3, 7]

  // The 3 is added to nothing, so it's drawn as itself. The 0 is drawn as a 3.
  expect labels(buried(swings, chart), swings) == ["2002", "2004", "2005"]

  // Without the 5 to cancel the −5, the 3 is buried too.
  expect labels(buried(swings, plot(swings, middle, [:crop, :total])), swings) == ["2003", "2004"]
}

test "records that are alike are listed once for each that's hidden" {
  may = Record { label: "May", value: 2 }
  repeats = Series { ..sales, records: List.filled(5, may) }
  chart = plot(repeats, middle, [:crop, :total])
  expect records_in(cropped(repeats, chart), repeats) == [may, may]
  expect records_in(buried(repeats, chart), repeats) == [may, may]
  expect [0, 1, 2, 3, 4].filter(position => chart.mark_at(position) is none) == [0, 4]
}
