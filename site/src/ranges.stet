// Sums up the records that a trick hides, as a range for each unbroken run of them.
import ./chart { Chart }
import ./series { Figure, Record, Series }

// The records from position `first` to position `last`, and the extremes of their entered figures.
pub data Range { first: Size, last: Size, lowest: Figure, highest: Figure }

// The ranges of the records that have no mark on a chart of this series.
pub fn cropped(series: Series, chart: Chart) -> List<Range> {
  claim never panics
  claim are_in_order(result) and every range in result { is_exact(range, series.records) }
  claim every i in 0..series.records.size { covers(result, i) == (chart.mark_at(i) is none) }

  is_hidden = List.filled_by(series.records.size, i => chart.mark_at(i) is none)
  ranges_of(series.records, is_hidden)
}

// The ranges of the records whose marks show some other number.
pub fn buried(series: Series, chart: Chart) -> List<Range> {
  claim never panics
  claim are_in_order(result) and every range in result { is_exact(range, series.records) }
  claim every i in 0..series.records.size {
    covers(result, i) == (chart.mark_at(i) is some(mark) and mark.plotted != mark.record.value)
  }

  is_hidden = List.filled_by(series.records.size, i => {
    chart.mark_at(i) is some(mark) and mark.plotted != mark.record.value
  })

  ranges_of(series.records, is_hidden)
}

// No two ranges overlap or even touch, so a run is never split between two.
spec fn are_in_order(ranges: [Range]) -> Bool {
  every later in 0..ranges.size {
    every earlier in 0..later { ranges[earlier].last + 1 < ranges[later].first }
  }
}

// Its lowest and highest were both entered for its records, and no spike or dip lies beyond them.
spec fn is_exact(range: Range, records: [Record]) -> Bool {
  range.first <= range.last < records.size
    and (any i in range.first..=range.last { records[i].value == range.lowest })
    and (any i in range.first..=range.last { records[i].value == range.highest })
    and every i in range.first..=range.last { range.lowest <= records[i].value <= range.highest }
}

spec fn covers(ranges: [Range], position: Int) -> Bool {
  any range in ranges { range.first <= position <= range.last }
}

// This goes by positions, since two records can have the same date and the same figure.
fn ranges_of(records: [Record], is_hidden: [Bool]) -> List<Range> {
  require is_hidden.size == records.size
  claim are_in_order(result) and every range in result { is_exact(range, records) }
  claim every i, hides in is_hidden { covers(result, i) == hides }

  var ranges = List<Range>()
  for i, record in records {
    invariant are_in_order(ranges)
    invariant every range in ranges { range.last < i and is_exact(range, records) }
    invariant every seen in 0..i { covers(ranges, seen) == is_hidden[seen] }

    if not is_hidden[i] { continue }
    if i > 0 and is_hidden[i - 1] {
      edit range = ranges[ranges.size - 1]
      range.last = i
      range.lowest = min(range.lowest, record.value)
      range.highest = max(range.highest, record.value)
    } else {
      ranges.push(Range { first: i, last: i, lowest: record.value, highest: record.value })
    }
  }

  ranges
}
