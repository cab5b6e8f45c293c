// Reads the drawing on the stage, and the tables below it, back out of the page.
import test_tabs { BoundingBox, BrowserTab, css, open_tab }
import ./ink { points_of }
import ./series { Series }

// One column of a table, counting from 1.
pub fn cells(tab: BrowserTab, section: Str, place: Int) -> List<Text> {
  tab.texts(css(".{section} tbody tr > :nth-child({place})")).filter(text => text != "")
}

pub fn number_in(tab: BrowserTab, selector: Str, attribute: Str) -> F64 {
  tab.attribute(css(selector), attribute)?.to_float() else panic("that isn't a number")
}

// Opens a tab, and enters these figures as a teacher would.
pub fn open_with(figures: Series) -> BrowserTab {
  tab = open_tab("/")
  tab.set_frame_rate(2)
  tab.click("Enter your own")
  tab.type("Title", figures.title)
  tab.type("Unit", figures.unit)
  tab.paste("Records", figures.records.map(record => "{record.label}, {record.value}").join("\n"))
  tab.click("Draw the chart")
  tab
}

// Opens the library visits, or else these figures, and starts to build a lie for a claim.
pub fn build_for(pitch: Str, figures: Series? = none) -> BrowserTab {
  tab = if figures is some(given) { open_with(given) } else { open_tab("/") }
  tab.set_frame_rate(2)
  tab.click(pitch)
  tab.click("Build your own lie")
  tab
}

pub fn keep(tab: BrowserTab, first: Str, last: Str) {
  tab.type("Keep from", first)
  tab.type("Keep to", last)
  tab.click("Crop")
}

pub fn start_at(tab: BrowserTab, start: Str) {
  tab.type("Start the axis at", start)
  tab.click("Move")
}

// The lie that beats him at making the library's visits collapse.
pub fn winning_lie() -> BrowserTab {
  tab = build_for("Collapsing")
  keep(tab, "2019", "2022")
  start_at(tab, "420")
  tab.click("Inflated symbols")
  tab
}

// Where the link that was last copied leads.
pub fn copied_address(tab: BrowserTab) -> Text {
  (_, some(fragment)) = (tab.copied() else "").cut('#') else panic("a link has a fragment")
  "/#{fragment}"
}

// The real reading, the apparent one and the gap between them.
pub fn readings(tab: BrowserTab) -> List<Text> { tab.texts(css(".reading")) }

pub fn verdict(tab: BrowserTab) -> Text { tab.texts(css(".scores")).join("") }

// How far past the ruler's zero the nose reaches.
pub fn nose_growth(tab: BrowserTab) -> F64 {
  number_in(tab, ".nose-tip", "x1") - number_in(tab, ".ruler line:first-of-type", "x1")
}

// The path of each mark, from left to right.
pub fn outlines(tab: BrowserTab) -> List<Text> {
  List.filled_by(tab.count(css(".mark")), i => {
    tab.attribute(css(".marks > :nth-child({i + 1}) .mark"), "d") else panic("a mark has a path")
  })
}

// Which marks are darker, counting from 0 on the left.
pub fn darker_marks(tab: BrowserTab) -> List<Int> {
  places = List.filled_by(tab.count(css(".mark")), i => i)
  places.filter(i => tab.count(css(".marks > .measured:nth-child({i + 1})")) == 1)
}

// Fails if any two labels on the chart overlap, or if two dates are less than two spaces apart.
pub fn expect_clear_labels(tab: BrowserTab) {
  dates = boxes(tab, ".date")
  for i in 1..dates.size {
    expect dates[i].x - dates[i - 1].x - dates[i - 1].width >= 7.0
  }

  labels = boxes(tab, ".date, .value")
  for i, label in labels {
    expect not labels[..i].any(earlier => earlier.overlaps(label))
  }
}

fn boxes(tab: BrowserTab, selector: Str) -> List<BoundingBox> {
  List.filled_by(tab.count(css(selector)), i => {
    tab.bounding_box(css("figure :nth-child({i + 1} of {selector})"))
  })
}

// The width and height of each mark, from left to right.
pub fn mark_sizes(tab: BrowserTab) -> List<(F64, F64)> {
  outlines(tab).map(path => {
    points = points_of(path)
    (extent(points.map(point => point.0)), extent(points.map(point => point.1)))
  })
}

// How tall each mark is drawn, on a scale where the first is `first` tall.
pub fn heights(tab: BrowserTab, first: F64) -> List<F64> {
  sizes = mark_sizes(tab)
  sizes.map(size => (size.1 / sizes[0].1 * first).round())
}

fn extent(numbers: [F64]) -> F64 { (numbers.max() else 0.0) - (numbers.min() else 0.0) }
