import test_tabs { css, open_tab, role, wait }
import ./helpers { yearly }
import ./reading {
  build_for, cells, heights, keep, nose_growth, outlines, readings, start_at, winning_lie,
}

with test_tabs

test "building is offered once a claim is picked, and stops his show at the honest chart" {
  tab = open_tab("/")
  tab.set_frame_rate(2)
  honest = outlines(tab)
  expect not tab.is_visible("Build your own lie")
  tab.click("Collapsing")
  wait(4s)
  tab.click("Build your own lie")
  wait(12s)
  expect readings(tab) == ["+25%", "+25%", "0"] and outlines(tab) == honest
  expect tab.count(css(".tag")) == 0
}

test "their crop and their axis morph the chart, and the rest of the page follows" {
  tab = build_for("Collapsing")
  tab.set_frame_rate(10)
  keep(tab, "2019", "2022")
  wait(600ms)
  expect tab.count(css(".mark")) == 12 and 20.0 < nose_growth(tab) < 120.0
  wait(1s)
  expect readings(tab) == ["+25%", "−10%", "35"] and nose_growth(tab) == 140.0
  expect tab.is_visible("Library visits: collapsing?")
  expect tab.texts(css(".hidden-records li")) == [
    "2015: 400", "2016: 418", "2017: 431", "2018: 455",
    "2023: 452", "2024: 476", "2025: 490", "2026: 500",
  ]
  expect cells(tab, "ledger", 3)[3..9] == ["Hidden", "472", "458", "441", "425", "Hidden"]

  start_at(tab, "420")
  wait(2s)
  expect readings(tab) == ["+25%", "−90.4%", "115.4"] and heights(tab, 52) == [52, 38, 21, 5]
  expect tab.is_visible("Library visits: collapsing!") and tab.texts(css(".suspect")) == ["420"]
}

test "a lie that's built in the opposite order is the same, and comes apart by its cords" {
  forward = winning_lie()
  tab = build_for("Collapsing")
  original = (outlines(tab), tab.texts(css("figure")))
  tab.click("Inflated symbols")
  start_at(tab, "420")
  expect readings(tab) == ["+25%", "+56.3%", "31.3"]
  keep(tab, "2019", "2022")
  wait(3s)
  expect readings(tab) == ["+25%", "−99.1%", "124.1"] and outlines(tab) == outlines(forward)
  expect tab.texts(css(".tag")) == forward.texts(css(".tag"))

  tab.click("Pull off Cropped dates")
  expect readings(tab) == ["+25%", "+56.3%", "31.3"]
  tab.click("Put back Cropped dates")
  expect readings(tab)[1] == "−99.1%"
  for title in tab.texts(css(".worn h3")) { tab.click("Pull off {title}") }
  wait(3s)
  expect (outlines(tab), tab.texts(css("figure"))) == original and nose_growth(tab) == 0.0
  tab.click("Upside-down axis")
  expect readings(tab) == ["+25%", "−25%", "50"]
}

test "a crop outside his limits gets its reason, and leaves the chart alone" {
  tab = winning_lie()
  for (first, last, reason) in [
    ("2019", "2021", "Keep at least 4 records."),
    ("2015", "2026", "has to hide something"),
    ("2022", "2019", "can’t come after the last"),
  ] {
    keep(tab, first, last)
    expect tab.has_text(role(:alert), reason) and readings(tab)[1] == "−99.1%"
  }

  keep(tab, "2019", "2022")
  expect tab.count(css(".refusal")) == 0
}

test "a crop can't start on a 0" {
  tab = build_for("Soaring", figures: yearly([5, 0, 3, 4]))
  keep(tab, "2001", "2003")
  keep(tab, "2002", "2004")
  expect tab.has_text(role(:alert), "can’t start on a 0")
  expect cells(tab, "ledger", 3) == ["5", "0", "3", "Hidden"]
}

test "three records can't be cropped at all" {
  tab = build_for("Soaring", figures: yearly([5, 6, 7]))
  expect tab.has_text(css(".workbench"), "No crop is possible") and not tab.is_visible("Crop")
}

test "a start that isn't a figure is refused, and leaves the chart alone" {
  tab = winning_lie()
  for typed in ["abc", "420.0001", "100000000001", ""] {
    start_at(tab, typed)
    expect tab.has_text(role(:alert), "up to three decimals and a size of up to 100 billion")
    expect readings(tab)[1] == "−99.1%"
  }

  start_at(tab, "420")
  expect tab.count(css(".refusal")) == 0
}

test "the start's sign names the trick, and 0 takes it off" {
  tab = build_for("Soaring")
  start_at(tab, "399.999")
  expect tab.texts(css(".tag h3")) == ["Shortened axis"] and readings(tab)[1] == "+10,000,000%"
  start_at(tab, "−1,600")
  expect tab.texts(css(".tag h3")) == ["Stretched axis"] and readings(tab)[1] == "+5%"
  start_at(tab, "0")
  expect tab.count(css(".tag")) == 0 and readings(tab)[1] == "+25%"
}

test "the controls show what's on the chart, as tricks are pulled off and put back" {
  tab = winning_lie()
  fields: List<Text> = ["Keep from", "Keep to", "Start the axis at"]
  for title in ["Cropped dates", "Shortened axis"] { tab.click("Pull off {title}") }
  tab.click("Inflated symbols")
  expect fields.map(field => tab.value(field)) == ["0", "11", "0"]
  expect tab.count(css(".pulled")) == 3 and tab.count(css(".switches [aria-pressed=true]")) == 0

  for title in tab.texts(css(".pulled h3")) { tab.click("Put back {title}") }
  expect fields.map(field => tab.value(field)) == ["4", "7", "420"]
  expect tab.texts(css(".switches [aria-pressed=true]")) == ["Inflated symbols"]
  expect readings(tab)[1] == "−99.1%"
}

test "their lie waits while he performs with his own settings, until other figures are opened" {
  tab = winning_lie()
  tab.click("Upside-down axis")
  tab.click("Pull off Upside-down axis")
  tab.click("Watch Cropped dates + Shortened axis + Inflated symbols")
  wait(12s)
  expect tab.texts(css(".suspect")) == ["415"] and readings(tab)[1] == "−96.9%"
  expect tab.count(css(".workbench")) == 0

  tab.click("Choose figures")
  tab.click("Library visits (made up)")
  tab.click("Soaring")
  tab.click("Build your own lie")
  expect readings(tab)[1] == "−99.1%" and tab.is_visible("Library visits: soaring?")
  expect tab.texts(css(".pulled h3")) == ["Upside-down axis"]

  for title in ["Bicycle thefts", "Library visits"] {
    tab.click("Choose figures")
    tab.click("{title} (made up)")
    tab.click("Soaring")
    tab.click("Build your own lie")
    expect tab.count(css(".tag")) == 0 and readings(tab)[2] == "0"
  }
}

test "a reload forgets their lie" {
  tab = winning_lie()
  tab.reload()
  tab.click("Collapsing")
  tab.click("Build your own lie")
  expect tab.count(css(".tag")) == 0 and tab.stored(:local, "shelf") is none
}
