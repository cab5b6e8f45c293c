// Measures what a chart seems to say, and how far that is from what the figures say.
import ./chart { Chart, is_honest }
import ./series { Series }

// A percentage in tenths, so that 125 is 12.5%.
pub type Tenths = i128

// What a reader takes from a chart at a glance. `change` is from the first mark to the last, and
// `spread` is how far the smallest mark is from the largest.
pub data Impression { change: Tenths, spread: Tenths }

// The change from the first entered figure to the last.
pub fn real_change(series: Series) -> Tenths {
  first = series.records[0].value.units
  last = series.records[series.records.size - 1].value.units
  percentage(last - first, i128(first).abs())
}

// How big each mark looks. A bar is judged by its height, and a symbol by its area.
pub fn sizes(chart: Chart) -> List<i128> {
  chart.marks.map(mark => {
    height = i128(chart.axis.height_of(mark.plotted.units))
    if chart.is_inflated { height * height.abs() } else { height }
  })
}

pub fn impression(chart: Chart) -> Impression { impression_of_sizes(sizes(chart)) }

pub fn impression_of_sizes(seen: [i128]) -> Impression {
  require seen.size > 0 and seen[0] != 0

  (some(least), some(most)) = (seen.min(), seen.max()) else panic("there's a first size")
  Impression {
    change: percentage(seen[seen.size - 1] - seen[0], seen[0].abs()),
    spread: percentage(most - least, max(least.abs(), most.abs())),
  }
}

// The distance between the apparent change and the real one, which is what the nose measures.
pub fn gap(chart: Chart, series: Series) -> Tenths {
  claim if is_honest(chart, series) { result == 0 }

  (impression(chart).change - real_change(series)).abs()
}

// Rounds to the nearest tenth of a percent, with halves going away from zero.
fn percentage(part: i128, whole: i128) -> Tenths {
  rounded = (2000 * part.abs() + whole) / (2 * whole)
  if part < 0 { -rounded } else { rounded }
}

// Writes a number such as "1,204.5", leaving off its sign and any ".0".
pub fn tenths_text(tenths: Tenths) -> Text {
  whole = with_commas(tenths.abs() / 10)
  if tenths % 10 == 0 { whole } else { "{whole}.{tenths.abs() % 10}" }
}

pub fn change_text(change: Tenths) -> Text {
  sign = if change > 0 { "+" } else if change < 0 { "−" } else { "" }
  "{sign}{tenths_text(change)}%"
}

fn with_commas(number: i128) -> Text {
  if number < 1000 { return "{number}" }
  "{with_commas(number / 1000)},{Int(number % 1000).zero_pad(3)}"
}
