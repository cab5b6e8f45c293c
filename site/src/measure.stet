// Measures what a chart seems to say, and how far that is from what the figures say.
import ./axis { tallest }
import ./chart { Chart, is_honest }
import ./series { Series }

const biggest: i128 = i128(tallest) * tallest

// A bar's height, or a symbol's area.
pub type MarkSize = i128 where -biggest <= it <= biggest

// A percentage in tenths, so that 125 is 12.5%. There's room for the gap between any two changes.
pub type Tenths = i128 where -4000 * biggest <= it <= 4000 * biggest

// What a reader takes from a chart at a glance. `change` is from the first mark to the last, and
// `variation` is how far the smallest mark is from the largest.
pub data Impression { change: Tenths, variation: Tenths }

// Which of those two the nose goes by.
pub type Gauge = change | variation

pub fn real(series: Series, gauge: Gauge) -> Tenths {
  match gauge {
    :change => real_change(series)
    :variation => real_variation(series)
  }
}

pub fn Impression.apparent(self, gauge: Gauge) -> Tenths {
  match gauge {
    :change => @change
    :variation => @variation
  }
}

// What a trick does to the differences between marks.
pub type Effect = bigger | smaller | unclear

// A start below negative figures can magnify them, or magnify the change and flatten the variation.
// So it takes both readings to say that differences look bigger or smaller.
pub fn effect(before: Impression, after: Impression) -> Effect {
  grows = after.change.abs() > before.change.abs() or after.variation > before.variation
  shrinks = after.change.abs() < before.change.abs() or after.variation < before.variation
  if grows == shrinks { :unclear } else if grows { :bigger } else { :smaller }
}

// The change from the first entered figure to the last.
fn real_change(series: Series) -> Tenths {
  claim never panics
  claim is_change(
    result,
    series.records[0].value.units,
    series.records[series.records.size - 1].value.units,
  )

  first = series.records[0].value.units
  last = series.records[series.records.size - 1].value.units
  percentage(last - first, i128(first).abs())
}

// The variation of all the entered figures.
fn real_variation(series: Series) -> Tenths {
  claim never panics
  claim is_variation(result, true_sizes(series))

  impression_of_sizes(true_sizes(series)).variation
}

fn true_sizes(series: Series) -> List<MarkSize> {
  claim result.size == series.records.size
  claim every i, size in result { size == series.records[i].value.units }

  series.records.map(record => MarkSize(record.value.units))
}

// How big each mark looks. A bar is judged by its height, and a symbol by its area.
pub fn sizes(chart: Chart) -> List<MarkSize> {
  claim result.size == chart.marks.size
  claim every i, size in result { size == size_of(chart, i) }

  chart.marks.map(mark => size_for(chart.axis.height_of(mark.plotted.units), chart.is_inflated))
}

fn size_for(height: i128, is_inflated: Bool) -> MarkSize {
  require -tallest <= height <= tallest
  claim never panics
  claim (result == 0) == (height == 0)

  if is_inflated { height * height.abs() } else { height }
}

// A mark is measured from the axis's base, and is negative if it hangs below that on the screen.
pub spec fn size_of(chart: Chart, index: Int) -> Int {
  require 0 <= index < chart.marks.size

  distance = chart.marks[index].plotted.units - chart.axis.base
  height = if chart.axis.is_flipped { -distance } else { distance }
  if not chart.is_inflated { return height }
  if height < 0 { -(height * height) } else { height * height }
}

pub fn impression(chart: Chart) -> Impression {
  require is_measurable(chart)
  claim never panics
  claim is_change(result.change, size_of(chart, 0), size_of(chart, chart.marks.size - 1))
  claim is_variation(result.variation, sizes(chart))

  impression_of_sizes(sizes(chart))
}

pub fn impression_of_sizes(seen: [MarkSize]) -> Impression {
  require seen.size > 0 and seen[0] != 0
  claim is_change(result.change, seen[0], seen[seen.size - 1])
  claim is_variation(result.variation, seen) and 0 <= result.variation <= 2000

  (some(least), some(most)) = (seen.min(), seen.max()) else panic("there's a first size")
  Impression {
    change: percentage(seen[seen.size - 1] - seen[0], seen[0].abs()),
    variation: percentage(most - least, max(least.abs(), most.abs())),
  }
}

// The two marks that a gauge compares, as indexes into the chart's marks.
pub fn compared_marks(chart: Chart, gauge: Gauge) -> (Int, Int) {
  require is_measurable(chart)
  claim never panics
  claim if gauge == :change { result == (0, chart.marks.size - 1) }
  claim if gauge == :variation { are_earliest_extremes(chart, result.0, result.1) }

  if gauge == :change { return (0, chart.marks.size - 1) }
  seen = sizes(chart)
  var largest = 0, smallest = 0
  for i, size in seen {
    if size > seen[largest] { largest = i }
    if size < seen[smallest] { smallest = i }
  }

  (largest, smallest)
}

pub spec fn are_earliest_extremes(chart: Chart, largest: Int, smallest: Int) -> Bool {
  count = chart.marks.size
  0 <= largest < count and 0 <= smallest < count and every i in 0..count {
    (least, size, most) = (size_of(chart, smallest), size_of(chart, i), size_of(chart, largest))
    least <= size <= most and (size < most or largest <= i) and (least < size or smallest <= i)
  }
}

// A chart can be measured if its first mark has some height, and none is so tall as to overflow.
pub fn is_measurable(chart: Chart) -> Bool {
  chart.marks.size > 0
    and chart.marks[0].plotted.units != chart.axis.base
    and chart.marks.all(mark => (i128(mark.plotted.units) - chart.axis.base).abs() <= tallest)
}

// The distance between the apparent reading and the real one, which is what the nose measures.
pub fn gap(chart: Chart, series: Series, gauge: Gauge) -> Tenths {
  require is_measurable(chart)
  claim never panics

  spec seen = if gauge == :variation {
    impression(chart).variation
  } else {
    impression(chart).change
  }

  spec entered = if gauge == :variation { real_variation(series) } else { real_change(series) }
  claim result == max(seen, entered) - min(seen, entered)
  claim if is_honest(chart, series) { result == 0 }

  (impression(chart).apparent(gauge) - real(series, gauge)).abs()
}

pub proof fn an_honest_chart_gives_the_real_readings(chart: Chart, series: Series) {
  require is_honest(chart, series)
  claim if impression(chart) returns seen {
    seen.change == real_change(series) and seen.variation == real_variation(series)
  }
}

// The gap is zero only if the two changes, before any rounding, are within a tenth of a point. Both
// sides of that are multiplied by the first figure and the first size, so that nothing is divided.
pub proof fn no_false_change_gets_past_the_nose(chart: Chart, series: Series) {
  require is_measurable(chart)

  spec first = series.records[0].value.units
  spec rise = series.records[series.records.size - 1].value.units - first
  spec first_seen = size_of(chart, 0)
  spec rise_seen = size_of(chart, chart.marks.size - 1) - first_seen
  claim if gap(chart, series, :change) returns 0 {
    1000 * (rise_seen * first.abs() - rise * first_seen.abs()).abs()
      <= first.abs() * first_seen.abs()
  }

  if gap(chart, series, :change) returns 0 {
    round_alike(real_change(series), rise, first.abs(), rise_seen, first_seen.abs())
  }
}

// The same goes for the two variations.
pub proof fn no_false_variation_gets_past_the_nose(chart: Chart, series: Series) {
  require is_measurable(chart)

  spec entered = exact_variation(true_sizes(series))
  spec seen = exact_variation(sizes(chart))
  claim if gap(chart, series, :variation) returns 0 {
    1000 * (seen.part * entered.whole - entered.part * seen.whole).abs()
      <= entered.whole * seen.whole
  }

  if gap(chart, series, :variation) returns 0 {
    round_alike(real_variation(series), entered.part, entered.whole, seen.part, seen.whole)
  }
}

proof fn round_alike(tenths: Int, part: Int, whole: Int, other_part: Int, other_whole: Int) {
  require is_percentage(tenths, part, whole) and is_percentage(tenths, other_part, other_whole)
  claim 1000 * (other_part * whole - part * other_whole).abs() <= whole * other_whole

  spec both = whole * other_whole

  // Multiply each rounding error by the other whole, so that `tenths` cancels between them.
  prove -both <= 2 * (tenths * whole - 1000 * part) * other_whole <= both
    and -both <= 2 * (tenths * other_whole - 1000 * other_part) * whole <= both
}

pub spec fn is_change(change: Int, first: Int, last: Int) -> Bool {
  is_percentage(change, last - first, first.abs())
}

pub spec fn is_variation(variation: Int, seen: [MarkSize]) -> Bool {
  exact = exact_variation(seen)
  is_percentage(variation, exact.part, exact.whole)
}

spec data Fraction { part: Int, whole: Int }

// The largest less the smallest, out of whichever is further from zero.
spec fn exact_variation(seen: [MarkSize]) -> Fraction {
  (some(least), some(most)) = (seen.min(), seen.max()) else return Fraction { part: 0, whole: 0 }
  Fraction { part: most - least, whole: max(most, -least) }
}

// Whether `tenths` is within half a tenth of the exact percentage.
pub spec fn is_percentage(tenths: Int, part: Int, whole: Int) -> Bool {
  whole > 0 and -whole <= 2 * (tenths * whole - 1000 * part) <= whole
}

// Rounds to the nearest tenth of a percent, with halves going away from zero.
fn percentage(part: i128, whole: i128) -> Tenths {
  require whole > 0
  claim is_percentage(result, part, whole)
  claim result.abs() <= 1000 * part.abs()

  rounded = (2000 * part.abs() + whole) / (2 * whole)
  if part < 0 { -rounded } else { rounded }
}

// Writes a number such as "1,204.5", leaving off its sign and any ".0".
pub fn tenths_text(tenths: Tenths) -> Text {
  whole = with_commas(tenths.abs() / 10)
  if tenths % 10 == 0 { whole } else { "{whole}.{tenths.abs() % 10}" }
}

pub fn Gauge.reading_text(self, reading: Tenths) -> Text {
  match self {
    :change => change_text(reading)
    :variation => "{tenths_text(reading)}%"
  }
}

fn change_text(change: Tenths) -> Text {
  sign = if change > 0 { "+" } else if change < 0 { "−" } else { "" }
  "{sign}{tenths_text(change)}%"
}

fn with_commas(number: i128) -> Text {
  if number < 1000 { return "{number}" }
  "{with_commas(number / 1000)},{Int(number % 1000).zero_pad(3)}"
}
