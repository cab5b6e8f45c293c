// Works out a chart from a series and a list of tricks. Every chart is made afresh from the series,
// and never from another chart, so a trick that's removed can't leave anything behind.
import ./axis { Axis }
import ./series { Amount, Record, Series }
import ./tricks { Trick }

// The records that cropping keeps, from position `from` up to but not including `to`.
pub data Crop { from: Size, to: Size } where from < to

// A record that's on the chart. `plotted` is its own value, or else the running total up to it.
pub data Mark { record: Record, plotted: Amount }

// `start` is the position in the series of the first mark's record.
pub data Chart {
  start: Size,
  marks: List<Mark>,
  hidden: List<Record>,
  axis: Axis,
  is_inflated: Bool,
}

pub fn plot(series: Series, crop: Crop, tricks: [Trick]) -> Chart {
  require crop.to <= series.records.size

  // Putting the hidden records back on either side of the marks gives the series as it was entered.
  claim result.marks.size > 0 and result.start <= result.hidden.size
  claim result.marks.size + result.hidden.size == series.records.size
  claim every i, mark in result.marks { mark.record == series.records[result.start + i] }
  claim every i, record in result.hidden {
    record == series.records[if i < result.start { i } else { i + result.marks.size }]
  }

  // Only cropping hides a record. Every other record's mark is within the axis.
  claim tricks.has(:crop) or result.hidden.is_empty()
  claim every mark in result.marks { result.axis.low <= mark.plotted.units <= result.axis.high }

  // What's plotted is the entered value, or for a running total, that added to the mark before.
  claim every i, mark in result.marks {
    carried = if tricks.has(:total) and i > 0 { result.marks[i - 1].plotted.units } else { 0 }
    mark.plotted.units == carried + mark.record.value.units
  }

  // With no tricks, nothing about the chart depends on the crop, not even its axis.
  claim if tricks.is_empty() { is_honest(result, series) }
  claim if tricks.is_empty() {
    result.marks == marks_for(series.records, false) and result.axis == axis_for(result.marks, [])
  }

  records = series.records
  (from, to) = if tricks.has(:crop) { (crop.from, crop.to) } else { (0, records.size) }
  marks = marks_for(records[from..to], tricks.has(:total))
  Chart {
    start: from,
    hidden: records[..from] + records[to..],
    axis: axis_for(marks, tricks),
    marks,
    is_inflated: tricks.has(:inflate),
  }
}

// An honest chart has a plain bar for every record, exactly as tall as its entered value.
pub spec fn is_honest(chart: Chart, series: Series) -> Bool {
  not chart.is_inflated
    and chart.hidden.is_empty()
    and chart.marks.size == series.records.size
    and every i, mark in chart.marks {
      mark.record == series.records[i]
        and chart.axis.height_of(mark.plotted.units) == series.records[i].value.units
    }
}

// The chart before the puppet has touched it.
pub fn original(series: Series) -> Chart { plot(series, uncropped(series), []) }

pub fn uncropped(series: Series) -> Crop { Crop { from: 0, to: series.records.size } }

// The mark for the record at this position in the series, or none if that record is hidden.
pub fn Chart.mark_at(self, position: Int) -> read Mark? { @marks.get(position - @start) }

// The records that are drawn, but whose own figures can't be seen because of a running total.
pub fn Chart.buried(self) -> List<Record> {
  @marks.filter(mark => mark.plotted != mark.record.value).map(mark => mark.record)
}

fn marks_for(records: [Record], is_total: Bool) -> List<Mark> {
  claim result.size == records.size
  claim every i, mark in result { mark.record == records[i] }
  claim every i, mark in result {
    carried = if is_total and i > 0 { result[i - 1].plotted.units } else { 0 }
    mark.plotted.units == carried + records[i].value.units
  }

  var marks = List<Mark>()
  for record in records {
    carried: Amount = if is_total and marks.last() is some(previous) { previous.plotted } else { 0 }
    marks.push(Mark { record, plotted: carried + record.value })
  }

  marks
}

fn axis_for(marks: [Mark], tricks: [Trick]) -> Axis {
  values = marks.map(mark => mark.plotted.units)
  (some(least), some(most)) = (values.min(), values.max()) else panic("a chart has a mark")
  axis.fit(least, most, tricks)
}
