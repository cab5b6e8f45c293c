import test_tabs { BrowserTab, css, open_tab, role, wait }
import ./driving { build_for, choose, keep, start_at, winning_lie }
import ./helpers { yearly }
import ./reading { cells, heights, nose_growth, outlines, readings }

with test_tabs

test "building is offered once a claim is picked, and stops his show at the honest chart" {
  tab = open_tab("/")
  tab.set_frame_rate(2)
  honest = outlines(tab)
  expect not tab.is_visible("Build your own lie")
  tab.click("Collapsing")
  wait(4s)
  tab.click("Build your own lie")
  wait(12s)
  expect readings(tab) == ["+25%", "+25%", "0"] and outlines(tab) == honest
  expect tab.count(css(".tag")) == 0
}

test "their crop and their axis morph the chart, and the rest of the page follows" {
  tab = build_for("Collapsing")
  tab.set_frame_rate(10)
  keep(tab, "2019", "2022")
  wait(600ms)
  expect tab.count(css(".mark")) == 12 and 20.0 < nose_growth(tab) < 120.0
  wait(1s)
  expect readings(tab) == ["+25%", "−10%", "35"] and nose_growth(tab) == 140.0
  expect tab.is_visible("Library visits: collapsing?")
  expect tab.texts(css(".hidden-records li")) == [
    "2015: 400", "2016: 418", "2017: 431", "2018: 455",
    "2023: 452", "2024: 476", "2025: 490", "2026: 500",
  ]
  expect cells(tab, "ledger", 3)[3..9] == ["Hidden", "472", "458", "441", "425", "Hidden"]

  start_at(tab, "420")
  wait(2s)
  expect readings(tab) == ["+25%", "−90.4%", "115.4"] and heights(tab, 52) == [52, 38, 21, 5]
  expect tab.is_visible("Library visits: collapsing!") and tab.texts(css(".suspect")) == ["420"]
}

test "a lie that's built in the opposite order is the same, and comes apart by its cords" {
  forward = winning_lie()
  tab = build_for("Collapsing")
  original = (outlines(tab), tab.texts(css("figure")))
  tab.click("Inflated symbols")
  start_at(tab, "420")
  expect readings(tab) == ["+25%", "+56.3%", "31.3"]
  keep(tab, "2019", "2022")
  wait(3s)
  expect readings(tab) == ["+25%", "−99.1%", "124.1"] and outlines(tab) == outlines(forward)
  expect tab.texts(css(".tag")) == forward.texts(css(".tag"))

  tab.click("Pull off Cropped dates")
  expect readings(tab) == ["+25%", "+56.3%", "31.3"]
  tab.click("Put back Cropped dates")
  expect readings(tab)[1] == "−99.1%"
  for title in tab.texts(css(".worn h3")) { tab.click("Pull off {title}") }
  wait(3s)
  expect (outlines(tab), tab.texts(css("figure"))) == original and nose_growth(tab) == 0.0
  tab.click("Upside-down axis")
  expect readings(tab) == ["+25%", "−25%", "50"]
}

test "a crop outside his limits gets its reason, and leaves the chart alone" {
  tab = winning_lie()
  for (first, last, reason) in [
    ("2019", "2021", "Keep at least 4 records."),
    ("2015", "2026", "has to hide something"),
    ("2022", "2019", "can’t come after the last"),
  ] {
    keep(tab, first, last)
    expect tab.has_text(role(:alert), reason) and readings(tab)[1] == "−99.1%"
  }

  keep(tab, "2019", "2022")
  expect tab.count(css(".refusal")) == 0
}

test "a crop can't start on a 0" {
  tab = build_for("Soaring", figures: yearly([5, 0, 3, 4]))
  keep(tab, "2001", "2003")
  keep(tab, "2002", "2004")
  expect tab.has_text(role(:alert), "can’t start on a 0")
  expect cells(tab, "ledger", 3) == ["5", "0", "3", "Hidden"]
}

test "three records can't be cropped at all" {
  tab = build_for("Soaring", figures: yearly([5, 6, 7]))
  expect tab.has_text(css(".workbench"), "No crop is possible") and not tab.is_visible("Crop")
}

test "a start that isn't a figure is refused, and leaves the chart alone" {
  tab = winning_lie()
  for typed in ["abc", "420.0001", "100000000001", ""] {
    start_at(tab, typed)
    expect tab.has_text(role(:alert), "up to three decimals and a size of up to 100 billion")
    expect readings(tab)[1] == "−99.1%"
  }

  start_at(tab, "420")
  expect tab.count(css(".refusal")) == 0
}

test "the start's sign names the trick, and 0 takes it off" {
  tab = build_for("Soaring")
  start_at(tab, "399.999")
  expect tab.texts(css(".tag h3")) == ["Shortened axis"] and readings(tab)[1] == "+10,000,000%"
  start_at(tab, "−1,600")
  expect tab.texts(css(".tag h3")) == ["Stretched axis"] and readings(tab)[1] == "+5%"
  start_at(tab, "0")
  expect tab.count(css(".tag")) == 0 and readings(tab)[1] == "+25%"
}

test "the controls show what's on the chart, as tricks are pulled off and put back" {
  tab = winning_lie()
  fields: List<Text> = ["Keep from", "Keep to", "Start the axis at"]
  for title in ["Cropped dates", "Shortened axis"] { tab.click("Pull off {title}") }
  tab.click("Inflated symbols")
  expect fields.map(field => tab.value(field)) == ["0", "11", "0"]
  expect tab.count(css(".pulled")) == 3 and tab.count(css(".switches [aria-pressed=true]")) == 0

  for title in tab.texts(css(".pulled h3")) { tab.click("Put back {title}") }
  expect fields.map(field => tab.value(field)) == ["4", "7", "420"]
  expect tab.texts(css(".switches [aria-pressed=true]")) == ["Inflated symbols"]
  expect readings(tab)[1] == "−99.1%"
}

test "their lie waits while he performs with his own settings, until other figures are opened" {
  tab = winning_lie()
  tab.click("Upside-down axis")
  tab.click("Pull off Upside-down axis")
  tab.click("Watch Cropped dates + Shortened axis + Inflated symbols")
  wait(12s)
  expect tab.texts(css(".suspect")) == ["415"] and readings(tab)[1] == "−96.9%"
  expect tab.count(css(".workbench")) == 0

  choose(tab, "Library visits (made up)")
  tab.click("Soaring")
  tab.click("Build your own lie")
  expect readings(tab)[1] == "−99.1%" and tab.is_visible("Library visits: soaring?")
  expect tab.texts(css(".pulled h3")) == ["Upside-down axis"]

  for title in ["Bicycle thefts", "Library visits"] {
    choose(tab, "{title} (made up)")
    tab.click("Soaring")
    tab.click("Build your own lie")
    expect tab.count(css(".tag")) == 0 and readings(tab)[2] == "0"
  }
}

test "a reload forgets their lie" {
  tab = winning_lie()
  tab.reload()
  tab.click("Collapsing")
  tab.click("Build your own lie")
  expect tab.count(css(".tag")) == 0 and tab.stored(:local, "shelf") is none
}

test "a lie can be built from the keyboard alone" {
  tab = open_tab("/")
  tab.set_frame_rate(2)
  tab.press_in("Collapsing", "enter")
  for key in ["tab", "tab", "enter", "tab"] { tab.press(key) }
  expect tab.is_focused("Keep from")
  for (key, times) in [("down", 4), ("tab", 1), ("up", 4), ("tab", 1), ("enter", 1), ("tab", 1)] {
    for _ in 0..times { tab.press(key) }
  }

  expect readings(tab)[1] == "−10%" and tab.is_focused("Start the axis at")
  tab.type("Start the axis at", "420")
  for key in ["enter", "tab", "tab", "tab", "tab", "space"] { tab.press(key) }
  expect readings(tab)[1] == "−99.1%" and tab.is_focused("Inflated symbols")
}

fn is_in_view(tab: BrowserTab, selector: Str, height: F64) -> Bool {
  box = tab.bounding_box(css(selector))
  box.y >= -1.0 and box.y + box.height <= height + 1.0
}

test "at 1366 by 768, the whole stage stays in view beside every control and cord" {
  set_time_limit(120s)
  tab = winning_lie()
  tab.resize(1366, 768)
  for switch in ["Running total", "Upside-down axis"] { tab.click(switch) }
  keep(tab, "2019", "2020")
  start_at(tab, "abc")
  expect is_in_view(tab, ".stage", 768.0) and is_in_view(tab, ".workbench", 768.0)

  // There are five cords and two lists of hidden records to tab through.
  tab.focus("Inflated symbols")
  for _ in 0..7 {
    tab.press("tab")
    expect is_in_view(tab, ":focus", 768.0) and is_in_view(tab, ".stage", 768.0)
  }

  tab.press("enter")
  expect tab.is_focused("Put back Inflated symbols") and is_in_view(tab, ".stage", 768.0)

  // A tag that's in view stays where it is when it's reached.
  before = tab.bounding_box("Pull off Running total")
  tab.focus("Pull off Running total")
  expect tab.bounding_box("Pull off Running total") == before
}

test "on a phone, the controls fit, and a change brings the chart into view" {
  set_time_limit(120s)
  var figures = yearly([100_000_000_000, 0.001, 0.002, 0.003, 99_999_999_999.999])
  figures.records[1].label = "The week beginning on Wednesday 30 September 2026"
  tab = build_for("Soaring", figures: figures)
  tab.resize(360, 640)
  keep(tab, figures.records[1].label, "2005")
  tab.click("Inflated symbols")
  start_at(tab, "0.001")
  wait(2s)
  expect not tab.overflows_horizontally(css("html")) and is_in_view(tab, "figure", 640.0)
}
