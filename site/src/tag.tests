import test_tabs { BrowserTab, css, open_tab, wait }
import ./reading { cells, heights, nose_growth, number_in, outlines, readings }

with test_tabs

fn after_selling(pitch: Str) -> BrowserTab {
  tab = open_tab("/")
  tab.set_frame_rate(10)
  tab.click(pitch)
  wait(12s)
  tab
}

test "the crop's tag lists exactly the records that it hides, and only while it's on" {
  tab = after_selling("Collapsing")
  expect tab.texts(css(".worn h3")) == ["Cropped dates", "Shortened axis", "Inflated symbols"]
  expect tab.is_visible("Shows only 2019 to 2022.") and tab.is_visible("It hides 8 records:")
  expect tab.texts(css(".hidden-records li")) == [
    "2015: 400", "2016: 418", "2017: 431", "2018: 455",
    "2023: 452", "2024: 476", "2025: 490", "2026: 500",
  ]
  tab.click("Pull off Cropped dates")
  expect tab.count(css(".hidden-records li")) == 0
}

test "the other tricks are worked out again when one is pulled off" {
  tab = after_selling("Collapsing")
  expect tab.has_text(css(".rack"), "Starts at 415 instead of 0")
  tab.click("Pull off Cropped dates")
  tab.click("Pull off Inflated symbols")
  wait(2s)
  expect tab.has_text(css(".rack"), "Starts at 380 instead of 0")
  expect tab.is_visible("Pop. There go my beautiful balloons.")
  expect heights(tab, 20) == [20, 38, 51, 75, 92, 78, 61, 45, 72, 96, 110, 120]
  expect readings(tab) == ["+25%", "+500%", "475"]
}

test "pulling off every trick, in any order and in mid morph, restores the drawing exactly" {
  set_time_limit(120s)
  tab = open_tab("/")
  tab.set_frame_rate(10)
  original = (outlines(tab), tab.texts(css("figure")))
  tab.click("Collapsing")
  wait(9.5s)

  var titles = tab.texts(css(".worn h3"))
  while not titles.is_empty() {
    expect not tab.is_visible("Chart restored")
    tab.click("Pull off {titles.remove(each(0..titles.size))}")
    wait(400ms)
  }

  wait(2s)
  expect (outlines(tab), tab.texts(css("figure"))) == original
  expect tab.is_visible("Chart restored") and nose_growth(tab) == 0.0
  expect tab.has_text(css(".speech"), "just as you gave it to me")
}

test "a trick can be pulled off and put back from the keyboard" {
  tab = after_selling("Collapsing")
  tab.press_in("Pull off Inflated symbols", "enter")
  expect readings(tab)[1] == "−82.5%"
  tab.press("enter")
  expect readings(tab)[1] == "−96.9%" and tab.is_focused("Pull off Inflated symbols")
}

test "dragging a cord down pulls off just its trick" {
  tab = after_selling("Collapsing")
  tab.point_at("Pull off Shortened axis", 20.0, 30.0)
  tab.pointer_down()
  tab.point_at("Pull off Shortened axis", 20.0, 120.0)
  tab.pointer_up()
  expect tab.texts(css(".pulled h3")) == ["Shortened axis"]
}

test "a finger can drag a cord too, or bring it back to pull nothing" {
  tab = after_selling("Collapsing")
  cord = "Pull off Shortened axis"
  (let_go_at, pulled) = each((30.0, 0), (90.0, 1))
  tab.finger_down(cord, 20.0, 30.0)
  tab.finger_move(cord, 20.0, 100.0)
  tab.finger_move(cord, 20.0, let_go_at)
  tab.finger_up()
  expect tab.count(css(".pulled")) == pulled
}

test "a double click on a cord doesn't put its trick straight back" {
  tab = after_selling("Collapsing")
  tab.double_click("Pull off Shortened axis")
  expect tab.texts(css(".pulled h3")) == ["Shortened axis"]
}

test "a running total lists the figures that it buries, apart from those that were cropped" {
  tab = after_selling("Collapsing")
  tab.click("Watch Cropped dates + Running total")
  wait(6s)
  expect tab.is_visible("It hides the figures of 3 records:")
  expect tab.texts(css(".tag:last-child li")) == ["2020: 458", "2021: 441", "2022: 425"]
}

test "a running total through zero lists the rows of the ledger whose two figures differ" {
  tab = open_tab("/")
  tab.set_frame_rate(10)
  tab.click("Enter your own")
  tab.type("Records", "May, 5\nJune, -5\nJuly, 3\nAug, 0\nSep, 4")
  tab.click("Draw the chart")
  tab.click("Soaring")
  tab.click("Watch Running total")
  wait(4s)
  expect cells(tab, "ledger", 2) == ["5", "−5", "3", "0", "4"]
  expect cells(tab, "ledger", 3) == ["5", "0", "3", "3", "7"]
  expect tab.is_visible("It hides the figures of 3 records:")
  expect tab.texts(css(".hidden-records li")) == ["June: −5", "Aug: 0", "Sep: 4"]
}

test "an axis that's both upside down and shortened has each end named on the right tag" {
  tab = open_tab("/")
  tab.set_frame_rate(10)
  tab.click("Enter your own")
  tab.type("Records", "May, 100\nJune, 110\nJuly, 120")
  tab.click("Draw the chart")
  tab.click("Collapsing")
  tab.click("Watch Upside-down axis + Shortened axis")
  wait(8s)
  expect tab.has_text(css(".tag:first-child"), "Puts 130 at the bottom")
  expect tab.has_text(css(".tag:last-child"), "Starts at 96 instead of 0")
  expect heights(tab, 30) == [30, 20, 10]

  // The baseline is lower on the screen than the gridline for the smallest value.
  expect number_in(tab, ".baseline", "y1") > number_in(tab, ".tick:first-of-type line", "y1")
}
