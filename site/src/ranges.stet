// Works out which records a trick hides, as a range for each unbroken run of them. A tag takes both
// its count and its lines from these ranges.
import ./chart { Chart, Crop, Mark, plot }
import ./series { Figure, Record, Series }
import ./tricks { Trick }

// The records from position `first` to position `last`, and the extremes of their entered figures.
pub data Range { first: Size, last: Size, lowest: Figure, highest: Figure }

// The ranges of the records that have no mark on a chart of this series.
pub fn cropped(series: Series, chart: Chart) -> List<Range> {
  claim never panics
  claim are_in_order(result) and every range in result { is_exact(range, series.records) }
  claim every i in 0..series.records.size { covers(result, i) == (chart.mark_at(i) is none) }
  claim total_length(result) == covered_count(result, series.records.size)

  is_hidden = List.filled_by(series.records.size, i => chart.mark_at(i) is none)
  ranges_of(series.records, is_hidden)
}

// The ranges of the records whose marks show some other number.
pub fn buried(series: Series, chart: Chart) -> List<Range> {
  claim never panics
  claim are_in_order(result) and every range in result { is_exact(range, series.records) }
  claim every i in 0..series.records.size {
    covers(result, i) == (chart.mark_at(i) is some(mark) and mark.plotted != mark.record.value)
  }

  claim total_length(result) == covered_count(result, series.records.size)

  is_hidden = List.filled_by(series.records.size, i => {
    chart.mark_at(i) is some(mark) and mark.plotted != mark.record.value
  })

  ranges_of(series.records, is_hidden)
}

// How many records a tag says that it hides.
pub fn record_count(ranges: [Range]) -> Int {
  claim result == total_length(ranges)

  ranges.sum(range => range.last - range.first + 1)
}

// This goes by positions, since two records can have the same date and the same figure.
fn ranges_of(records: [Record], is_hidden: [Bool]) -> List<Range> {
  require is_hidden.size == records.size
  claim are_in_order(result) and every range in result { is_exact(range, records) }
  claim every i, hides in is_hidden { covers(result, i) == hides }
  claim total_length(result) == covered_count(result, records.size)

  var ranges = List<Range>()
  for i, record in records {
    invariant are_in_order(ranges)
    invariant every range in ranges { range.last < i and is_exact(range, records) }
    invariant every seen in 0..i { covers(ranges, seen) == is_hidden[seen] }
    invariant total_length(ranges) == range_list(0, i).count(seen => is_hidden[seen])

    if not is_hidden[i] { continue }
    if i > 0 and is_hidden[i - 1] {
      edit range = ranges[ranges.size - 1]
      range.last = i
      range.lowest = min(range.lowest, record.value)
      range.highest = max(range.highest, record.value)
    } else {
      ranges.push(Range { first: i, last: i, lowest: record.value, highest: record.value })
    }
  }

  ranges
}

// The rest of this file is only for the claims, and is no part of the page.

// No two ranges overlap or even touch, so a run is never split between two.
spec fn are_in_order(ranges: [Range]) -> Bool {
  every later in 0..ranges.size {
    every earlier in 0..later { ranges[earlier].last + 1 < ranges[later].first }
  }
}

// Its lowest and highest were both entered for its records, and no spike or dip lies beyond them.
spec fn is_exact(range: Range, records: [Record]) -> Bool {
  range.first <= range.last < records.size
    and (any i in range.first..=range.last { records[i].value == range.lowest })
    and (any i in range.first..=range.last { records[i].value == range.highest })
    and every i in range.first..=range.last { range.lowest <= records[i].value <= range.highest }
}

pub spec fn covers(ranges: [Range], position: Int) -> Bool {
  any range in ranges { range.first <= position <= range.last }
}

pub spec fn total_length(ranges: [Range]) -> Int {
  ranges.sum(range => range.last + 1 - range.first)
}

// How many of the first `size` positions are in a range, counted one at a time.
spec fn covered_count(ranges: [Range], size: Int) -> Int {
  range_list(0, size).count(position => covers(ranges, position))
}

// The crop lists the records on either side of those that it keeps, and no other trick drops any.
pub proof fn a_crop_lists_exactly_what_it_leaves_out(
  series: Series,
  crop: Crop,
  tricks: [Trick],
  axis_start: Figure?,
) {
  require crop.to <= series.records.size

  spec chart = plot(series, crop, tricks, axis_start: axis_start)
  spec listed = cropped(series, chart)
  claim every i in 0..series.records.size {
    covers(listed, i) == (tricks.has(:crop) and (i < crop.from or i >= crop.to))
  }

  claim chart.marks.size + total_length(listed) == series.records.size
  claim tricks.has(:crop) or listed.is_empty()

  counts_both_sides(listed, chart.start, chart.start + chart.marks.size, series.records.size)
}

proof fn counts_both_sides(ranges: [Range], from: Int, to: Int, size: Int) {
  require 0 <= from <= to and size >= 0
  require every i in 0..size { covers(ranges, i) == (i < from or i >= to) }
  claim covered_count(ranges, size) == min(from, size) + max(size - to, 0)

  if size > 0 { counts_both_sides(ranges, from, to, size - 1) }
}

// A running total buries each record on the chart, unless those before it add up to zero. No other
// trick buries any.
pub proof fn a_running_total_lists_exactly_what_it_buries(
  series: Series,
  crop: Crop,
  tricks: [Trick],
  axis_start: Figure?,
) {
  require crop.to <= series.records.size

  spec kept = if tricks.has(:crop) { crop } else { chart.uncropped(series) }
  spec shown = series.records[kept.from..kept.to]
  spec plotted = plot(series, crop, tricks, axis_start: axis_start)
  spec listed = buried(series, plotted)
  claim every i in 0..series.records.size {
    covers(listed, i)
      == (tricks.has(:total) and kept.from <= i < kept.to and total(shown[..i - kept.from]) != 0)
  }

  claim tricks.has(:total) or listed.is_empty()

  if tricks.has(:total) { marks_are_totals(plotted.marks, shown, shown.size) }
}

spec fn total(records: [Record]) -> Int { records.sum(record => record.value.units) }

proof fn marks_are_totals(marks: [Mark], records: [Record], count: Int) {
  require 0 <= count <= marks.size and marks.size == records.size
  require every i, mark in marks {
    carried = if i > 0 { marks[i - 1].plotted.units } else { 0 }
    mark.plotted.units == carried + records[i].value.units
  }

  claim every i in 0..count {
    marks[i].plotted.units == total(records[..i]) + records[i].value.units
  }

  if count > 0 { marks_are_totals(marks, records, count - 1) }
}
