import test_tabs { css, open_tab }
import ./reading { heights, nose_growth, readings }

with test_tabs

const visits: List<F64> = [400, 418, 431, 455, 472, 458, 441, 425, 452, 476, 490, 500]

test "the page opens on an honest chart" {
  tab = open_tab("/")
  expect heights(tab, 400) == visits
  expect tab.texts(css(".value")) == visits.map(count => count.to_fixed(0))
  expect tab.texts(css(".date")) == List.filled_by(12, i => "{2015 + i}")
  expect tab.texts(css(".tick")) == ["0", "100", "200", "300", "400", "500"]
  expect readings(tab) == ["+25%", "+25%", "0"]
  expect nose_growth(tab) == 0.0
}
