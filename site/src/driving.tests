// Does to the page what a teacher or a student would. reading.tests reads the results back.
import test_tabs { BrowserTab, open_tab }
import ./series { Series }

// Opens a tab, and enters these figures as a teacher would.
pub fn open_with(figures: Series) -> BrowserTab {
  tab = open_tab("/")
  tab.set_frame_rate(2)
  tab.click("Enter your own")
  tab.type("Title", figures.title)
  tab.type("Unit", figures.unit)
  tab.paste("Records", figures.records.map(record => "{record.label}, {record.value}").join("\n"))
  tab.click("Draw the chart")
  tab
}

// Opens the library visits, or else these figures, and starts to build a lie for a claim.
pub fn build_for(pitch: Str, figures: Series? = none) -> BrowserTab {
  tab = if figures is some(given) { open_with(given) } else { open_tab("/") }
  tab.set_frame_rate(2)
  tab.click(pitch)
  tab.click("Build your own lie")
  tab
}

pub fn keep(tab: BrowserTab, first: Str, last: Str) {
  tab.type("Keep from", first)
  tab.type("Keep to", last)
  tab.click("Crop")
}

pub fn start_at(tab: BrowserTab, start: Str) {
  tab.type("Start the axis at", start)
  tab.click("Move")
}

// The lie that beats him at making the library's visits collapse.
pub fn winning_lie() -> BrowserTab {
  tab = build_for("Collapsing")
  keep(tab, "2019", "2022")
  start_at(tab, "420")
  tab.click("Inflated symbols")
  tab
}

// Where the link that was last copied leads.
pub fn copied_address(tab: BrowserTab) -> Text {
  (_, some(fragment)) = (tab.copied() else "").cut('#') else panic("a link has a fragment")
  "/#{fragment}"
}
