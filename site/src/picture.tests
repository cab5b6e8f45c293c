import test_tabs { css, wait }
import ./helpers { crowded }
import ./reading { darker_marks, open_with }

with test_tabs

test "his darker marks get their figures on a crowded chart" {
  tab = open_with(crowded())
  tab.click("Holding steady")
  tab.click("Watch Stretched axis")
  wait(5s)
  expect darker_marks(tab) == [9, 17]
  expect tab.texts(css(".value")).filter(text => text != "100") == ["60", "260"]
}
