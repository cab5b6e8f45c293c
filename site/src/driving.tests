// Does to the page what a teacher or a student would. reading.tests reads the results back.
import test_tabs { BrowserTab, open_tab, wait }
import ./series { Series }

// Opens the editor and fills it in. The records are typed a key at a time, unless they're `pasted`.
pub fn fill_in(tab: BrowserTab, title: Str, lines: Str, unit: Str = "", pasted: Bool = false) {
  tab.click("Enter your own")
  tab.type("Title", title)
  if unit != "" { tab.type("Unit", unit) }
  if pasted { tab.paste("Records", lines) } else { tab.type("Records", lines) }
}

// Fills in the editor, and draws the chart.
pub fn enter(tab: BrowserTab, title: Str, lines: Str, unit: Str = "", pasted: Bool = false) {
  fill_in(tab, title, lines, unit: unit, pasted: pasted)
  tab.click("Draw the chart")
}

// Clicks an item in the menu of figures.
pub fn choose(tab: BrowserTab, item: Str) {
  tab.click("Choose figures")
  tab.click(item)
}

// Opens a tab on these figures, or else on the library visits. It draws few frames, to save time.
pub fn open_with(figures: Series?) -> BrowserTab {
  tab = open_tab("/")
  tab.set_frame_rate(2)
  if figures is some(given) {
    lines = given.records.map(record => "{record.label}, {record.value}").join("\n")
    enter(tab, given.title, lines, unit: given.unit, pasted: true)
  }

  tab
}

// Has him play the tricks that are left, and waits for the drawing to settle.
pub fn finish_show(tab: BrowserTab) {
  while tab.is_visible("Next trick") { tab.click("Next trick") }
  wait(3s)
}

// Opens a tab, picks a claim and finishes his show.
pub fn after_selling(pitch: Str, figures: Series? = none) -> BrowserTab {
  tab = open_with(figures)
  tab.click(pitch)
  finish_show(tab)
  tab
}

// Opens a tab, picks a claim and starts to build a lie for it.
pub fn build_for(pitch: Str, figures: Series? = none) -> BrowserTab {
  tab = open_with(figures)
  tab.click(pitch)
  tab.click("Build your own lie")
  tab
}

pub fn keep(tab: BrowserTab, first: Str, last: Str) {
  tab.type("Keep from", first)
  tab.type("Keep to", last)
  tab.click("Crop")
}

pub fn start_at(tab: BrowserTab, start: Str) {
  tab.type("Start the axis at", start)
  tab.click("Move")
}

// The lie that beats him at making the library's visits collapse.
pub fn winning_lie() -> BrowserTab {
  tab = build_for("Collapsing")
  keep(tab, "2019", "2022")
  start_at(tab, "420")
  tab.click("Inflated symbols")
  tab
}

// Presses Copy link, and gives the address that was copied, whether it's to his show or their lie.
pub fn copy_link(tab: BrowserTab) -> Text {
  tab.click("Copy link")
  (_, some(fragment)) = (tab.copied() else "").cut('#') else panic("a link has a fragment")
  "/#{fragment}"
}
