// Works out a chart from a series and a list of tricks. Every chart is made afresh from the series,
// and never from another chart, so a trick that's removed can't leave anything behind.
import json { Json }
import ./axis { Axis }
import ./series { Amount, Figure, Record, Series, largest_figure, largest_total, max_records }
import ./tricks { Trick, are_same }

// The records that cropping keeps, from position `from` up to but not including `to`.
pub data Crop { from: Size, to: Size } where from < to
pub Crop is Json

// A record that's on the chart. `plotted` is its own value, or else the running total up to it.
pub data Mark { record: Record, plotted: Amount }

// `start` is the position in the series of the first mark's record. ranges.stet works out which
// records a chart hides.
pub data Chart { start: Size, marks: List<Mark>, axis: Axis, is_inflated: Bool }

// `axis_start` is where students want a shortened or stretched axis to start.
pub fn plot(series: Series, crop: Crop, tricks: [Trick], axis_start: Figure? = none) -> Chart {
  require crop.to <= series.records.size

  // Any figures can be charted, and no bar is too tall to measure.
  claim never panics
  claim terminates
  claim every mark in result.marks {
    value = mark.plotted.units
    value.abs() <= largest_total and (value - result.axis.base).abs() <= axis.tallest
  }

  // The marks are an unbroken run of the records, just as they were entered.
  claim result.marks.size > 0 and result.start + result.marks.size <= series.records.size
  claim every i, mark in result.marks { mark.record == series.records[result.start + i] }

  // Only cropping hides a record. Every other record's mark is within the axis, and has some height
  // unless it plots a zero.
  claim tricks.has(:crop) or result.marks.size == series.records.size
  claim if tricks.has(:crop) {
    result.start == crop.from and result.marks.size == crop.to - crop.from
  }

  claim every mark in result.marks { result.axis.low <= mark.plotted.units <= result.axis.high }
  claim every mark in result.marks { mark.plotted == 0 or mark.plotted.units != result.axis.base }

  // What's plotted is the entered value, or for a running total, that added to the mark before.
  claim every i, mark in result.marks {
    carried = if tricks.has(:total) and i > 0 { result.marks[i - 1].plotted.units } else { 0 }
    mark.plotted.units == carried + mark.record.value.units
  }

  // Each of the other tricks is on the chart just when it's asked for.
  claim result.is_inflated == tricks.has(:inflate)
  claim result.axis == axis_for(result.marks, tricks, axis_start)
  claim result.axis.is_flipped == tricks.has(:flip)

  // With no tricks, nothing about the chart depends on the settings, not even its axis.
  claim if tricks.is_empty() { is_honest(result, series) }
  claim if tricks.is_empty() {
    result.marks == marks_for(series.records, false)
      and result.axis == axis_for(result.marks, [], none)
  }

  records = series.records
  (from, to) = if tricks.has(:crop) { (crop.from, crop.to) } else { (0, records.size) }
  marks = marks_for(records[from..to], tricks.has(:total))
  Chart {
    start: from,
    axis: axis_for(marks, tricks, axis_start),
    marks,
    is_inflated: tricks.has(:inflate),
  }
}

// A trick that's put back goes to the end of the list, so its place there mustn't matter.
pub proof fn the_order_of_tricks_makes_no_difference(
  series: Series,
  crop: Crop,
  first: [Trick],
  second: [Trick],
  axis_start: Figure?,
) {
  require crop.to <= series.records.size and are_same(first, second)
  claim plot(series, crop, first, axis_start: axis_start)
    == plot(series, crop, second, axis_start: axis_start)

  spec one = plot(series, crop, first, axis_start: axis_start)
  spec other = plot(series, crop, second, axis_start: axis_start)
  prove one.marks == other.marks
}

// Nor does the setting of a trick that's off.
pub proof fn an_unused_setting_makes_no_difference(
  series: Series,
  tricks: [Trick],
  crop: Crop,
  other_crop: Crop,
  start: Figure?,
  other_start: Figure?,
) {
  require crop.to <= series.records.size and other_crop.to <= series.records.size
  require crop == other_crop or not tricks.has(:crop)
  require start == other_start or not (tricks.has(:shorten) or tricks.has(:stretch))

  spec one = plot(series, crop, tricks, axis_start: start)
  spec other = plot(series, other_crop, tricks, axis_start: other_start)
  claim one == other

  prove every i, mark in one.marks { mark == other.marks[i] }
}

// If a mark isn't above the start that's given, the chart is drawn as if that trick were off.
pub proof fn a_resting_axis_makes_no_difference(
  series: Series,
  crop: Crop,
  tricks: [Trick],
  start: Figure,
) {
  require crop.to <= series.records.size

  spec one = plot(series, crop, tricks, axis_start: start)
  spec other = plot(series, crop, tricks.filter(trick => trick != :shorten and trick != :stretch))
  claim if any mark in one.marks { mark.plotted <= start } { one == other }

  prove one.marks == other.marks
}

// An honest chart has a plain bar for every record, exactly as tall as its entered value.
pub spec fn is_honest(chart: Chart, series: Series) -> Bool {
  not chart.is_inflated
    and chart.marks.size == series.records.size
    and every i, mark in chart.marks {
      mark.record == series.records[i]
        and chart.axis.height_of(mark.plotted.units) == series.records[i].value.units
    }
}

// The chart before the puppet has touched it.
pub fn original(series: Series) -> Chart { plot(series, uncropped(series), []) }

pub fn uncropped(series: Series) -> Crop { Crop { from: 0, to: series.records.size } }

// The mark for the record at this position in the series, or none if that record is hidden.
pub fn Chart.mark_at(self, position: Int) -> read Mark? { @marks.get(position - @start) }

// The table says "Hidden" where a record has no mark. Those are just the rows that the crop leaves
// out, and every other row gets its own record's mark.
pub proof fn the_records_without_a_mark_are_the_hidden_ones(
  series: Series,
  crop: Crop,
  tricks: [Trick],
  axis_start: Figure?,
) {
  require crop.to <= series.records.size

  spec chart = plot(series, crop, tricks, axis_start: axis_start)
  claim every position, record in series.records {
    is_cropped = tricks.has(:crop) and (position < crop.from or position >= crop.to)
    match chart.mark_at(position) {
      none => is_cropped
      some(mark) =>
        not is_cropped and mark.record == record and mark == chart.marks[position - chart.start]
    }
  }
}

fn marks_for(records: [Record], is_total: Bool) -> List<Mark> {
  require records.size <= max_records
  claim result.size == records.size
  claim every i, mark in result { mark.plotted.units.abs() <= (i + 1) * largest_figure }
  claim every i, mark in result { mark.record == records[i] }
  claim every i, mark in result {
    carried = if is_total and i > 0 { result[i - 1].plotted.units } else { 0 }
    mark.plotted.units == carried + records[i].value.units
  }

  var marks = List<Mark>()
  for record in records {
    carried: Amount = if is_total and marks.last() is some(previous) { previous.plotted } else { 0 }
    marks.push(Mark { record, plotted: carried + record.value })
  }

  marks
}

fn axis_for(marks: [Mark], tricks: [Trick], start: Figure?) -> Axis {
  require marks.size > 0
  proved require every mark in marks { mark.plotted.units.abs() <= largest_total }
  claim never panics
  claim terminates

  values = marks.map(mark => mark.plotted.units)
  (some(least), some(most)) = (values.min(), values.max()) else panic("a chart has a mark")
  axis.fit(least, most, tricks, start: start)
}
