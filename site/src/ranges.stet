// Sums up the records that a trick hides, as a range for each unbroken run of them.
import ./chart { Chart }
import ./series { Figure, Record, Series }

// The records from position `first` to position `last`, and the extremes of their entered figures.
pub data Range { first: Size, last: Size, lowest: Figure, highest: Figure }

// The ranges of the records that have no mark on a chart of this series.
pub fn cropped(series: Series, chart: Chart) -> List<Range> {
  is_hidden = List.filled_by(series.records.size, i => chart.mark_at(i) is none)
  ranges_of(series.records, is_hidden)
}

// The ranges of the records whose marks show some other number.
pub fn buried(series: Series, chart: Chart) -> List<Range> {
  is_hidden = List.filled_by(series.records.size, i => {
    chart.mark_at(i) is some(mark) and mark.plotted != mark.record.value
  })

  ranges_of(series.records, is_hidden)
}

// This goes by positions, since two records can have the same date and the same figure.
fn ranges_of(records: [Record], is_hidden: [Bool]) -> List<Range> {
  require is_hidden.size == records.size

  var ranges = List<Range>()
  for i, record in records {
    if not is_hidden[i] { continue }
    if i > 0 and is_hidden[i - 1] {
      edit range = ranges[ranges.size - 1]
      range.last = i
      range.lowest = min(range.lowest, record.value)
      range.highest = max(range.highest, record.value)
    } else {
      ranges.push(Range { first: i, last: i, lowest: record.value, highest: record.value })
    }
  }

  ranges
}
