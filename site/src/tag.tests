import codec
import test_tabs { BrowserTab, css, open_tab, wait }
import ./driving {
  after_selling, build_for, choose, copy_link, enter, finish_show, keep, open_with, start_at,
  winning_lie,
}
import ./helpers { dated, months, yearly }
import ./reading {
  cells, darker_marks, heights, nose_growth, number_in, outlines, readings, speech,
}
import ./samples

with test_tabs

test "the crop's tag lists exactly the records that it hides, and only while it's on" {
  tab = after_selling("Collapsing")
  expect tab.texts(css(".worn h3")) == ["Cropped dates", "Shortened axis", "Inflated symbols"]
  expect tab.is_visible("Shows only 2019 to 2022.") and tab.is_visible("It hides 8 records:")
  expect tab.texts(css(".hidden-records li")) == [
    "2015: 400", "2016: 418", "2017: 431", "2018: 455",
    "2023: 452", "2024: 476", "2025: 490", "2026: 500",
  ]
  tab.click("Pull off Cropped dates")
  expect tab.count(css(".hidden-records li")) == 0
}

test "the other tricks are worked out again when one is pulled off" {
  tab = after_selling("Collapsing")
  expect tab.has_text(css(".rack"), "Starts at 415 instead of 0")
  tab.click("Pull off Cropped dates")
  tab.click("Pull off Inflated symbols")
  wait(2s)
  expect tab.has_text(css(".rack"), "Starts at 380 instead of 0")
  expect tab.is_visible("Pop. There go my beautiful balloons.")
  expect heights(tab, 20) == [20, 38, 51, 75, 92, 78, 61, 45, 72, 96, 110, 120]
  expect readings(tab) == ["+25%", "+500%", "475"]
}

test "pulling off every trick, in any order and in mid morph, restores the drawing exactly" {
  set_time_limit(120s)
  tab = open_tab("/")
  tab.set_frame_rate(10)
  original = (outlines(tab), tab.texts(css("figure")))
  tab.click("Collapsing")
  wait(9.5s)

  var titles = tab.texts(css(".worn h3"))
  while not titles.is_empty() {
    expect not tab.is_visible("Chart restored")
    tab.click("Pull off {titles.remove(each(0..titles.size))}")
    wait(400ms)
  }

  wait(2s)
  expect (outlines(tab), tab.texts(css("figure"))) == original
  expect tab.is_visible("Chart restored") and nose_growth(tab) == 0.0
  expect tab.has_text(css(".speech"), "just as you gave it to me")
}

test "a trick can be pulled off and put back from the keyboard" {
  tab = after_selling("Collapsing")
  tab.press_in("Pull off Inflated symbols", "enter")
  expect readings(tab)[1] == "−82.5%"
  tab.press("enter")
  expect readings(tab)[1] == "−96.9%" and tab.is_focused("Pull off Inflated symbols")
}

test "dragging a cord down pulls off just its trick" {
  tab = after_selling("Collapsing")
  tab.point_at("Pull off Shortened axis", 20.0, 30.0)
  tab.pointer_down()
  tab.point_at("Pull off Shortened axis", 20.0, 120.0)
  tab.pointer_up()
  expect tab.texts(css(".pulled h3")) == ["Shortened axis"]
}

test "a finger can drag a cord too, or bring it back to pull nothing" {
  tab = after_selling("Collapsing")
  cord = "Pull off Shortened axis"
  (let_go_at, pulled) = each((30.0, 0), (90.0, 1))
  tab.finger_down(cord, 20.0, 30.0)
  tab.finger_move(cord, 20.0, 100.0)
  tab.finger_move(cord, 20.0, let_go_at)
  tab.finger_up()
  expect tab.count(css(".pulled")) == pulled
}

test "a double click on a cord doesn't put its trick straight back" {
  tab = after_selling("Collapsing")
  tab.double_click("Pull off Shortened axis")
  expect tab.texts(css(".pulled h3")) == ["Shortened axis"]
}

test "a running total lists the figures that it buries, apart from those that were cropped" {
  tab = after_selling("Collapsing")
  tab.click("Watch Cropped dates + Running total")
  wait(6s)
  expect tab.is_visible("It hides the figures of 3 records:")
  expect tab.texts(css(".tag:last-child li")) == ["2020: 458", "2021: 441", "2022: 425"]
}

test "a running total through zero lists the rows of the ledger whose two figures differ" {
  tab = open_tab("/")
  tab.set_frame_rate(10)
  enter(tab, "", "May, 5\nJune, -5\nJuly, 3\nAug, 0\nSep, 4")
  tab.click("Soaring")
  tab.click("Watch Running total")
  wait(4s)
  expect cells(tab, "ledger", 2) == ["5", "−5", "3", "0", "4"]
  expect cells(tab, "ledger", 3) == ["5", "0", "3", "3", "7"]
  expect tab.is_visible("It hides the figures of 3 records:")
  expect tab.texts(css(".hidden-records li")) == ["June: −5", "Aug: 0", "Sep: 4"]
}

test "an axis that's both upside down and shortened has each end named on the right tag" {
  tab = open_tab("/")
  tab.set_frame_rate(10)
  enter(tab, "", "May, 100\nJune, 110\nJuly, 120")
  tab.click("Collapsing")
  tab.click("Watch Upside-down axis + Shortened axis")
  wait(8s)
  expect tab.has_text(css(".tag:first-child"), "Puts 130 at the bottom")
  expect tab.has_text(css(".tag:last-child"), "Starts at 96 instead of 0")
  expect heights(tab, 30) == [30, 20, 10]

  // The baseline is lower on the screen than the gridline for the smallest value.
  expect number_in(tab, ".baseline", "y1") > number_in(tab, ".tick:first-of-type line", "y1")
}

test "he and the tag both own up when there's no room to shorten his axis" {
  tab = open_with(none)
  choose(tab, "School play profits (made up)")
  tab.click("Soaring")
  tab.click("Watch Shortened axis")
  finish_show(tab)
  expect speech(tab) == "Bother. There’s no axis to spare."
  expect tab.texts(css(".tag p"))
    == ["Does nothing just now, since a figure is too low to cut the axis under it."]
  expect readings(tab) == ["+43.8%", "+43.8%", "0"]
}

fn axis_tag(tab: BrowserTab) -> Text {
  lines = tab.texts(css(".worn p"))
    .filter(line => line.starts_with("Starts") or line.starts_with("Resting"))
  lines.join(" ")
}

test "their axis rests while a mark is at or below its start, and wakes by itself" {
  tab = winning_lie()
  expect axis_tag(tab)
    == "Starts at 420 instead of 0, so differences look bigger. It hides no records."
  tab.click("Pull off Cropped dates")
  expect axis_tag(tab) == "Resting, since 2015 is 400. It wakes when every mark is above 420."
  tab.click("Put back Cropped dates")
  expect axis_tag(tab).starts_with("Starts at 420 ")

  start_at(tab, "425")
  wait(3s)
  expect axis_tag(tab) == "Resting, since 2022 is 425. It wakes when every mark is above 425."
  expect readings(tab) == ["+25%", "−18.9%", "43.9"] and tab.count(css(".suspect")) == 0
}

test "it's the running totals that have to clear their axis's start" {
  tab = build_for("Soaring")
  keep(tab, "2019", "2022")
  tab.click("Running total")
  start_at(tab, "450")
  wait(3s)
  expect tab.texts(css(".value")) == ["472", "930", "1,371", "1,796"]
  expect tab.texts(css(".tag:nth-child(2) li")) == ["2020: 458", "2021: 441", "2022: 425"]
  expect readings(tab) == ["+25%", "+6,018.2%", "5,993.2"]

  tab.click("Pull off Running total")
  expect axis_tag(tab).starts_with("Resting, since 2022 is 425.")
  expect readings(tab) == ["+25%", "−10%", "35"]
  tab.click("Put back Running total")
  start_at(tab, "472")
  expect axis_tag(tab).starts_with("Resting, since the total at 2019 is 472.")
}

test "a stretched axis has to start below the losses too" {
  tab = build_for("Holding steady", figures: samples.all[3])
  start_at(tab, "-100")
  expect axis_tag(tab) == "Resting, since 2022 is −180. It wakes when every mark is above −100."
  expect readings(tab) == ["133.3%", "133.3%", "0"]

  start_at(tab, "-7000")
  wait(3s)
  expect axis_tag(tab).starts_with("Starts at −7,000 instead of 0, so differences look smaller.")
  expect readings(tab) == ["133.3%", "9.5%", "123.8"] and darker_marks(tab) == [1, 4]
}

test "a tag says what the axis really does, which for negative figures may be to magnify them" {
  tab = build_for("Soaring", figures: yearly([-5, -3]))
  start_at(tab, "-6")
  expect readings(tab) == ["+40%", "+200%", "160"]
    and tab.texts(css(".tag h3")) == ["Stretched axis"]
  expect axis_tag(tab).starts_with("Starts at −6 instead of 0, so differences look bigger.")
}

test "a tag promises nothing if the readings disagree, or stay as they were" {
  (figures, start) = each((yearly([-100, 50]), "−101"), (yearly([7, 7]), "5"))
  tab = build_for("Soaring", figures: figures)
  start_at(tab, start)
  expect axis_tag(tab) == "Starts at {start} instead of 0. It hides no records."
}

// The line with the count on the tag at this place in the rack, counting from 1, and then its list.
fn listed(tab: BrowserTab, place: Int) -> List<Text> {
  tab.texts(css(".tag:nth-child({place}) :is(strong, li)"))
}

test "a crop that hides many records gives a range for each side, and the table has them all" {
  tab = after_selling("Collapsing", figures: months(rising: true))
  expect readings(tab)[1] == "−94.7%"
  expect listed(tab, 1) == [
    "It hides 24 records:",
    "m1 to m17: lowest 60, highest 117",
    "m30 to m36: lowest 130, highest 136",
  ]
  expect cells(tab, "ledger", 3).map(cell => cell == "Hidden")
    == List.filled_by(36, i => i < 17 or i >= 29)
}

test "a stretch of one record keeps its label" {
  tab = after_selling("Holding steady", figures: months(rising: true))
  expect listed(tab, 1) == ["It hides 24 records:", "m1 to m23: lowest 60, highest 260", "m36: 136"]
}

test "a running total's ranges have the entered figures, and follow the crop" {
  tab = build_for("Soaring", figures: months(rising: true))
  keep(tab, "m12", "m24")
  tab.click("Running total")
  expect listed(tab, 1) == [
    "It hides 23 records:",
    "m1 to m11: lowest 60, highest 111",
    "m25 to m36: lowest 125, highest 136",
  ]
  expect listed(tab, 2)
    == ["It hides the figures of 12 records:", "m13 to m24: lowest 113, highest 260"]
  tab.click("Pull off Cropped dates")
  expect listed(tab, 2)
    == ["It hides the figures of 35 records:", "m2 to m36: lowest 60, highest 260"]
}

test "a tag changes form as its own count passes eight, either way" {
  tab = build_for("Soaring", figures: months(rising: true))
  tab.click("Running total")
  labels = List.filled_by(8, i => "m{29 + i}: {129 + i}")
  keep(tab, "m1", "m28")
  expect listed(tab, 1) == ["It hides 8 records:"] + labels
  expect listed(tab, 2)
    == ["It hides the figures of 27 records:", "m2 to m28: lowest 60, highest 260"]
  keep(tab, "m1", "m27")
  expect listed(tab, 1) == ["It hides 9 records:", "m28 to m36: lowest 128, highest 136"]
  keep(tab, "m1", "m28")
  expect listed(tab, 1) == ["It hides 8 records:"] + labels
}

test "the library's running total has a range, and its crop still has labels" {
  tab = after_selling("Soaring")
  expect listed(tab, 1)
    == ["It hides the figures of 11 records:", "2016 to 2026: lowest 418, highest 500"]
  tab.click("Collapsing")
  finish_show(tab)
  expect listed(tab, 1) == [
    "It hides 8 records:", "2015: 400", "2016: 418", "2017: 431", "2018: 455",
    "2023: 452", "2024: 476", "2025: 490", "2026: 500",
  ]
}

test "a range of equal figures says so, and a running total beside it keeps its few labels" {
  tab = build_for("Soaring", figures: yearly([
    100, 100, 100, 100, 100, 100, 100, 100, 100, 100, 7, 8, 9, 10, 11,
  ]))
  keep(tab, "2011", "2015")
  tab.click("Running total")
  expect listed(tab, 1) == ["It hides 10 records:", "2001 to 2010: all 100"]
  expect listed(tab, 2)
    == ["It hides the figures of 4 records:", "2012: 8", "2013: 9", "2014: 10", "2015: 11"]
}

test "a running total that returns to zero has a line for each stretch" {
  // The totals are 5, 7, 0, 90, 0, 4, 6, 8, 10, 0, 3, 4 and 5.
  tab = build_for("Soaring", figures: yearly([5, 2, -7, 90, -90, 4, 2, 2, 2, -10, 3, 1, 1]))
  tab.click("Running total")
  expect listed(tab, 1) == [
    "It hides the figures of 9 records:",
    "2002 to 2003: lowest −7, highest 2",
    "2005: −90",
    "2007 to 2010: lowest −10, highest 2",
    "2012 to 2013: all 1",
  ]
}

test "when dates repeat, the tag and the table give positions, and the rest of the page doesn't" {
  week: List<Text> = ["Mon", "Tue", "Wed", "Thu", "Fri", "Sat", "Sun"]
  figures = dated(week, [
    50, 52, 55, 53, 70, 90, 85, 51, 54, 57, 55, 72, 95, 88,
    49, 50, 56, 54, 69, 93, 84, 52, 53, 58, 56, 73, 97, 90,
  ])
  tab = after_selling("Collapsing", figures: figures)
  expect tab.texts(css(".tag p"))[0] == "Shows only Sat (#6) to Mon (#15)."
  expect listed(tab, 1) == [
    "It hides 18 records:",
    "Mon (#1) to Fri (#5): lowest 50, highest 70",
    "Tue (#16) to Sun (#28): lowest 50, highest 97",
  ]
  expect cells(tab, "ledger", 1) == List.filled_by(28, i => "{week[i % 7]} (#{i + 1})")

  expect tab.texts(css(".small-print")) == ["crates, Sat to Mon"]
  expect tab.texts(css(".date")) == week[5..] + week + week[..1]
  expect tab.stored(:local, "shelf")?.contains("#") == false
  expect codec.from_base64(copy_link(tab)[2..])?.has('#') == false
  tab.click("Edit")
  expect tab.value("Records").starts_with("Mon, 50\nTue, 52\n")
}

test "one repeated date gives every record its position, in the menus and on each tag" {
  figures = dated(["Mon", "Tue", "Mon", "Tue", "Wed"], [10, 20, 30, 40, 50])
  tab = build_for("Soaring", figures: figures)
  names: List<Text> = ["Mon (#1)", "Tue (#2)", "Mon (#3)", "Tue (#4)", "Wed (#5)"]
  expect tab.texts(css("option")) == names + names
  keep(tab, "Tue (#2)", "Tue (#4)")
  expect listed(tab, 1) == ["It hides 2 records:", "Mon (#1): 10", "Wed (#5): 50"]
  start_at(tab, "25")
  expect axis_tag(tab).starts_with("Resting, since Tue (#2) is 20.")
  tab.click("Running total")
  expect axis_tag(tab).starts_with("Resting, since the total at Tue (#2) is 20.")
  expect listed(tab, 2) == ["It hides the figures of 2 records:", "Mon (#3): 30", "Tue (#4): 40"]

  choose(tab, "Library visits (made up)")
  tab.click("Soaring")
  tab.click("Build your own lie")
  keep(tab, "2019", "2022")
  start_at(tab, "450")
  expect not tab.has_text(css("main"), "#")
}

test "a running total over repeated dates goes from a range to labels as a crop takes it to eight" {
  figures = dated(["Mon", "Tue"], [10, 20, 30, 40, 50, 60, 70, 80, 90, 100])
  tab = build_for("Soaring", figures: figures)
  tab.click("Running total")
  expect listed(tab, 1)
    == ["It hides the figures of 9 records:", "Tue (#2) to Tue (#10): lowest 20, highest 100"]
  keep(tab, "Tue (#2)", "Tue (#10)")
  expect listed(tab, 1) == ["It hides 1 record:", "Mon (#1): 10"]
  expect listed(tab, 2) == [
    "It hides the figures of 8 records:",
    "Mon (#3): 30", "Tue (#4): 40", "Mon (#5): 50", "Tue (#6): 60",
    "Mon (#7): 70", "Tue (#8): 80", "Mon (#9): 90", "Tue (#10): 100",
  ]
}

// Fails unless each of the one list's lines is below the last, and all of it shows in the window's
// width without scrolling the list.
fn expect_lines_in_full(tab: BrowserTab, width: F64) {
  list = tab.bounding_box(css(".hidden-records"))
  var bottom = list.y
  for line in tab.bounding_boxes(css(".hidden-records li")) {
    expect line.y >= bottom and line.x >= 0.0 and line.x + line.width <= width
    bottom = line.y + line.height
  }

  expect list.y < bottom <= list.y + list.height + 0.5
  for part in ["html", ".tag", ".hidden-records"] {
    expect not tab.overflows_horizontally(css(part))
  }
}

test "nothing scrolls in the tag of his crop" {
  set_time_limit(120s)
  tab = after_selling("Collapsing", figures: months(rising: true))
  tab.resize(1366, 768)
  expect_lines_in_full(tab, 1366.0)
}

test "nor does the longest list, where a running total hides every other figure of 120" {
  set_time_limit(120s)
  tab = build_for("Soaring", figures: yearly(List.filled_by(120, i => if i % 2 == 0 {
    5
  } else {
    -5
  })))

  tab.resize(1366, 768)
  tab.click("Running total")
  wait(2s)
  expect listed(tab, 1)
    == ["It hides the figures of 60 records:"] + List.filled_by(60, i => "{2002 + 2 * i}: −5")
  expect_lines_in_full(tab, 1366.0)
}

test "on a phone, long figures and dates wrap and are written in full" {
  set_time_limit(120s)
  var figures =
    yearly([100, 100, -1250.5, 100, 100, 100, 99_999_999_999.999, 100, 100, 100, 7, 8, 9, 10, 11])
  first = each("2001", "Wednesday_30_September_2026_in_the_morning_before_the_library_opened")
  figures.records[0].label = first
  tab = build_for("Soaring", figures: figures)
  tab.resize(360, 640)
  keep(tab, "2011", "2015")
  wait(2s)
  expect listed(tab, 1)
    == ["It hides 10 records:", "{first} to 2010: lowest −1,250.5, highest 99,999,999,999.999"]
  expect_lines_in_full(tab, 360.0)
}
