import test_tabs { css, open_tab, wait }
import ./driving { build_for, enter, finish_show, open_with, start_at }
import ./helpers { dated, months }
import ./reading { darker_marks, expect_clear_labels, readings }

with test_tabs

test "a screen reader is told what's on the chart now" {
  tab = open_with(none)
  expect tab.attribute(css("figure svg"), "aria-label")
    == "A chart of 12 bars, from 400 in 2015 to 500 in 2026"
  tab.click("Collapsing")
  finish_show(tab)
  expect tab.attribute(css("figure svg"), "aria-label")
    == "A chart of 4 balloons, from 472 in 2019 to 425 in 2022"
}

test "his darker marks get their figures on a crowded chart" {
  tab = open_with(months())
  tab.click("Holding steady")
  tab.click("Watch Stretched axis")
  wait(5s)
  expect darker_marks(tab) == [9, 17]
  expect tab.texts(css(".value")).filter(text => text != "100") == ["60", "260"]
}

test "dates don't run together, however wide their letters or narrow the screen" {
  set_time_limit(120s)
  var figures = months()
  prefix = each("m", "WW", "Ш", "第", "🎄")
  for i in 0..figures.records.size { figures.records[i].label = "{prefix}{i + 1}" }
  tab = open_with(figures)
  for width in [1366, 1000, 360] {
    tab.resize(width, 768)
    wait(2s)
    expect tab.count(css(".date")) >= 4
    expect_clear_labels(tab)
  }
}

test "dates that all fit are written in full" {
  set_time_limit(120s)
  dates = [2, 9, 16, 23, 30].map(day => "Week of {day} June")
  tab = open_with(dated(dates, [40, 52, 47, 61, 55]))
  tab.resize(1366, 768)
  wait(2s)
  expect tab.texts(css(".date")) == dates
  expect_clear_labels(tab)
}

test "a date that's shortened for a phone keeps its whole day" {
  set_time_limit(120s)
  tab = open_with(dated([12, 19, 26].map(day => "Thursday {day} June"), [40, 52, 47]))
  tab.resize(360, 640)
  wait(2s)
  expect tab.texts(css(".date")) == ["Thursd…12 June", "Thursd…26 June"]
  expect_clear_labels(tab)
}

test "long dates that differ only in the middle can be told apart on the chart" {
  tab = open_tab("/")
  enter(tab, "", "January 10, 2026\t4\nJanuary 20, 2026\t5\nJanuary 30, 2026\t6", pasted: true)
  expect tab.texts(css(".date")) == ["January 10, 2026", "January 20, 2026", "January 30, 2026"]
  tab.resize(360, 640)
  expect tab.texts(css(".date")) == ["January 10,…", "January 20,…", "January 30,…"]
}

test "a date that's wider than the chart doesn't lose a digit off its edge" {
  set_time_limit(120s)
  dates =
    [1, 2].map(room => "The week of Wednesday 30 September in room {room} from 1000 until 1200")
  tab = open_with(dated(dates + ["May"], [40, 52, 47]))
  tab.resize(360, 640)
  wait(2s)
  picture = tab.bounding_box(css("figure svg"))
  for date in tab.bounding_boxes(css(".date")) {
    expect picture.x <= date.x and date.x + date.width <= picture.x + picture.width
  }
}

test "their crowded chart labels its darker marks, and no labels overlap" {
  set_time_limit(120s)
  tab = build_for("Holding steady", figures: months())
  tab.resize(each(1366, 360), 768)
  start_at(tab, "-3000")
  wait(3s)
  expect readings(tab) == ["76.9%", "6.1%", "70.8"] and darker_marks(tab) == [9, 17]
  expect tab.texts(css(".value")).filter(text => text != "100") == ["60", "260"]
  expect_clear_labels(tab)

  for switch in ["Running total", "Inflated symbols"] { tab.click(switch) }
  wait(3s)
  values = tab.texts(css(".value"))
  expect darker_marks(tab) == [0, 35] and values.first() == "100" and values.last() == "3,720"
  expect_clear_labels(tab)
}

test "the figures of darker neighbors don't overlap" {
  set_time_limit(120s)
  var figures = months()
  figures.records[9].value = 100
  figures.records[16].value = 60
  tab = build_for("Holding steady", figures: figures)
  tab.resize(each(1366, 360), 768)
  start_at(tab, "-3000")
  wait(3s)
  expect tab.texts(css(".value")).filter(text => text != "100") == ["60", "260"]
  expect_clear_labels(tab)
}
