import test_tabs { css, wait }
import ./helpers { crowded }
import ./reading { build_for, darker_marks, expect_clear_labels, open_with, readings, start_at }

with test_tabs

test "his darker marks get their figures on a crowded chart" {
  tab = open_with(crowded())
  tab.click("Holding steady")
  tab.click("Watch Stretched axis")
  wait(5s)
  expect darker_marks(tab) == [9, 17]
  expect tab.texts(css(".value")).filter(text => text != "100") == ["60", "260"]
}

test "dates don't run together, however wide their letters or narrow the screen" {
  set_time_limit(120s)
  var figures = crowded()
  prefix = each("m", "WW", "Ш", "第", "🎄")
  for i in 0..figures.records.size { figures.records[i].label = "{prefix}{i + 1}" }
  tab = open_with(figures)
  for width in [1366, 1000, 360] {
    tab.resize(width, 768)
    wait(2s)
    expect tab.count(css(".date")) >= 4
    expect_clear_labels(tab)
  }
}

test "their crowded chart labels its darker marks, and no labels overlap" {
  set_time_limit(120s)
  tab = build_for("Holding steady", figures: crowded())
  tab.resize(each(1366, 360), 768)
  start_at(tab, "-3000")
  wait(3s)
  expect readings(tab) == ["76.9%", "6.1%", "70.8"] and darker_marks(tab) == [9, 17]
  expect tab.texts(css(".value")).filter(text => text != "100") == ["60", "260"]
  expect_clear_labels(tab)

  for switch in ["Running total", "Inflated symbols"] { tab.click(switch) }
  wait(3s)
  values = tab.texts(css(".value"))
  expect darker_marks(tab) == [0, 35] and values.first() == "100" and values.last() == "3,720"
  expect_clear_labels(tab)
}

test "the figures of darker neighbors don't overlap" {
  set_time_limit(120s)
  var figures = crowded()
  figures.records[9].value = 100
  figures.records[16].value = 60
  tab = build_for("Holding steady", figures: figures)
  tab.resize(each(1366, 360), 768)
  start_at(tab, "-3000")
  wait(3s)
  expect tab.texts(css(".value")).filter(text => text != "100") == ["60", "260"]
  expect_clear_labels(tab)
}
