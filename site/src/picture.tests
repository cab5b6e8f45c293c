import test_tabs { css, wait }
import ./helpers { crowded }
import ./reading { darker_marks, expect_clear_labels, open_with }

with test_tabs

test "his darker marks get their figures on a crowded chart" {
  tab = open_with(crowded())
  tab.click("Holding steady")
  tab.click("Watch Stretched axis")
  wait(5s)
  expect darker_marks(tab) == [9, 17]
  expect tab.texts(css(".value")).filter(text => text != "100") == ["60", "260"]
}

test "dates don't run together, however wide their letters or narrow the screen" {
  set_time_limit(120s)
  var figures = crowded()
  prefix = each("m", "WW", "Ш", "第", "🎄")
  for i in 0..figures.records.size { figures.records[i].label = "{prefix}{i + 1}" }
  tab = open_with(figures)
  for width in [1366, 1000, 360] {
    tab.resize(width, 768)
    wait(2s)
    expect tab.count(css(".date")) >= 4
    expect_clear_labels(tab)
  }
}
