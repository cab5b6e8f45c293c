// Reads the drawing on the stage, and the tables below it, back out of the page.
import test_tabs { BoundingBox, BrowserTab, css }
import ./ink { points_of }

// One column of a table, counting from 1.
pub fn cells(tab: BrowserTab, section: Str, place: Int) -> List<Text> {
  tab.texts(css(".{section} tbody tr > :nth-child({place})")).filter(text => text != "")
}

pub fn number_in(tab: BrowserTab, selector: Str, attribute: Str) -> F64 {
  tab.attribute(css(selector), attribute)?.to_float() else panic("that isn't a number")
}

// The real reading, the apparent one and the gap between them.
pub fn readings(tab: BrowserTab) -> List<Text> { tab.texts(css(".reading")) }

pub fn verdict(tab: BrowserTab) -> Text { tab.texts(css(".scores")).join("") }

pub fn speech(tab: BrowserTab) -> Text { tab.texts(css(".speech")).join("") }

// How far past the ruler's zero the nose reaches.
pub fn nose_growth(tab: BrowserTab) -> F64 {
  number_in(tab, ".nose-tip", "x1") - number_in(tab, ".ruler line:first-of-type", "x1")
}

// The path of each mark, from left to right.
pub fn outlines(tab: BrowserTab) -> List<Text> {
  List.filled_by(tab.count(css(".mark")), i => {
    tab.attribute(css(".marks > :nth-child({i + 1}) .mark"), "d") else panic("a mark has a path")
  })
}

// Which marks are darker, counting from 0 on the left.
pub fn darker_marks(tab: BrowserTab) -> List<Int> {
  places = List.filled_by(tab.count(css(".mark")), i => i)
  places.filter(i => tab.count(css(".marks > .measured:nth-child({i + 1})")) == 1)
}

// Fails if any two labels on the chart overlap, or if two dates are less than two spaces apart.
pub fn expect_clear_labels(tab: BrowserTab) {
  dates = boxes(tab, ".date")
  for i in 1..dates.size {
    expect dates[i].x - dates[i - 1].x - dates[i - 1].width >= 7.0
  }

  labels = boxes(tab, ".date, .value")
  for i, label in labels {
    expect not labels[..i].any(earlier => earlier.overlaps(label))
  }
}

fn boxes(tab: BrowserTab, selector: Str) -> List<BoundingBox> {
  List.filled_by(tab.count(css(selector)), i => {
    tab.bounding_box(css("figure :nth-child({i + 1} of {selector})"))
  })
}

// The width and height of each mark, from left to right.
pub fn mark_sizes(tab: BrowserTab) -> List<(F64, F64)> {
  outlines(tab).map(path => {
    points = points_of(path)
    (extent(points.map(point => point.0)), extent(points.map(point => point.1)))
  })
}

// How tall each mark is drawn, on a scale where the first is `first` tall.
pub fn heights(tab: BrowserTab, first: F64) -> List<F64> {
  sizes = mark_sizes(tab)
  sizes.map(size => (size.1 / sizes[0].1 * first).round())
}

fn extent(numbers: [F64]) -> F64 { (numbers.max() else 0.0) - (numbers.min() else 0.0) }
