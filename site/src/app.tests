import test_tabs { css, open_tab, wait }
import ./driving { enter, open_with }
import ./reading { heights, mark_sizes, nose_growth, number_in, outlines, readings }

with test_tabs

const visits: List<F64> = [400, 418, 431, 455, 472, 458, 441, 425, 452, 476, 490, 500]

test "the page opens on an honest chart" {
  tab = open_tab("/")
  expect heights(tab, 400) == visits
  expect tab.texts(css(".value")) == visits.map(count => count.to_fixed(0))
  expect tab.texts(css(".date")) == List.filled_by(12, i => "{2015 + i}")
  expect tab.texts(css(".tick")) == ["0", "100", "200", "300", "400", "500"]
  expect readings(tab) == ["+25%", "+25%", "0"]
  expect nose_growth(tab) == 0.0
}

test "he sells a collapse one trick at a time, and his nose grows with each" {
  tab = open_tab("/")
  tab.click("Collapsing")
  expect tab.is_visible("Collapsing, you say? I tried 24 combinations. Watch the best one.")
  expect heights(tab, 400) == visits

  wait(4s)
  expect tab.is_visible("Library visits: collapsing?")
  expect tab.texts(css(".date")) == ["2019", "2020", "2021", "2022"]
  expect heights(tab, 472) == [472, 458, 441, 425]
  expect readings(tab) == ["+25%", "−10%", "35"]
  expect nose_growth(tab) == 140.0

  // The axis now starts at 415.
  wait(3.5s)
  expect tab.is_visible("Library visits: collapsing!")
  expect tab.texts(css(".suspect")) == ["415"]
  expect heights(tab, 57) == [57, 43, 26, 10]
  expect readings(tab) == ["+25%", "−82.5%", "107.5"]
  expect nose_growth(tab) == 266.0

  wait(3.5s)
  expect readings(tab) == ["+25%", "−96.9%", "121.9"]
  expect nose_growth(tab) == 280.0
  expect tab.texts(css(".value")) == ["472", "458", "441", "425"]
  expect tab.is_visible("first to last balloon, by area")
  expect tab.count(css(".measured")) == 2
  expect tab.count(css(".measured:first-child, .measured:last-child")) == 2
  areas = mark_sizes(tab).map(((width, height)) => width * height)
  expect (areas[3] / areas[0] - 1.0).round_to(3) == -0.969
}

test "the lesson in README.md runs as it's shown there" {
  tab = open_with(none)
  enter(tab, "", "May, 120\nJune, 145\nJuly, 138\nAug, 130\nSep, 150", pasted: true)
  expect readings(tab) == ["+25%", "+25%", "0"]
  tab.click("Collapsing")
  wait(12s)
  expect tab.texts(css(".worn h3")) == ["Cropped dates", "Shortened axis", "Inflated symbols"]
  expect tab.is_visible("Shows only June to Aug.")
  expect tab.texts(css(".date")) == ["June", "July", "Aug"]
  expect tab.texts(css(".hidden-records li")) == ["May: 120", "Sep: 150"]
  expect tab.texts(css(".suspect")) == ["127"]
  expect readings(tab) == ["+25%", "−97.2%", "122.2"]

  for title in tab.texts(css(".worn h3")) { tab.click("Pull off {title}") }
  expect tab.is_visible("Chart restored") and readings(tab) == ["+25%", "+25%", "0"]
}

test "a running total is drawn and labeled as one" {
  tab = open_tab("/")
  tab.click("Soaring")
  wait(4s)
  expect tab.is_visible("Visits a week, 2015 to 2026, running total")
  expect tab.texts(css(".value"))[..3] == ["400", "818", "1,249"]
  expect readings(tab) == ["+25%", "+1,254.5%", "1,229.5"]

  // The nose ends between the ruler's marks for 1,000 and 10,000.
  expect tab.texts(css(".ruler text"))[6..8] == ["1,000", "10,000"]
  marks = [7, 8].map(n => number_in(tab, ".ruler line:nth-of-type({n})", "x1"))
  expect marks[0] < number_in(tab, ".nose-tip", "x1") < marks[1]
}

test "a trick morphs the chart gradually, unless the device asks for less motion" {
  is_reduced = each(false, true)
  tab = open_tab("/")
  tab.set_reduced_motion(is_reduced)
  tab.click("Collapsing")
  wait(2.6s)
  expect tab.count(css(".mark")) == (if is_reduced { 4 } else { 12 })
  expect if is_reduced { nose_growth(tab) == 140.0 } else { 20.0 < nose_growth(tab) < 120.0 }
}

test "a paused show moves only when the teacher asks" {
  tab = open_tab("/")
  tab.click("Collapsing")
  tab.click("Pause")
  wait(20s)
  expect readings(tab)[2] == "0"
  tab.click("Next trick")
  wait(20s)
  expect readings(tab)[2] == "35"
  tab.click("Resume")
  wait(20s)
  expect readings(tab)[2] == "121.9" and not tab.is_visible("Next trick")
}

test "the show waits while its tab is hidden" {
  tab = open_tab("/")
  tab.click("Collapsing")
  tab.hide()
  wait(20s)
  tab.show()
  expect tab.texts(css(".worn h3")) == []
  wait(4s)
  expect tab.texts(css(".worn h3")) == ["Cropped dates"] and nose_growth(tab) == 140.0
}

test "picking another claim in the middle of a paused trick starts over from the honest chart" {
  tab = open_tab("/")
  tab.click("Soaring")
  wait(2.5s)
  tab.click("Pause")
  tab.click("Holding steady")
  wait(1.9s)
  expect heights(tab, 400) == visits

  // The flattest four years are 455, 472, 458 and 441, and the axis starts at −5,000.
  wait(10s)
  expect tab.texts(css(".value")) == ["455", "472", "458", "441"]
  expect readings(tab) == ["20%", "0.6%", "19.4"]
}

test "the page fits a phone" {
  tab = open_tab("/")
  tab.set_frame_rate(5)
  tab.resize(360, 740)
  tab.click("Collapsing")
  wait(11s)
  expect not tab.overflows_horizontally(css("html"))
}

test "bars stand on the baseline, and reach the gridlines for their values" {
  tab = open_tab("/")
  first_bar = outlines(tab)[0]
  for line in [".baseline", ".tick:nth-of-type(1) line", ".tick:nth-of-type(5) line"] {
    expect first_bar.contains(",{number_in(tab, line, "y1")} ")
  }
}

test "the small honest chart stays honest while he lies" {
  tab = open_tab("/")
  tab.click("Collapsing")
  wait(8s)
  expect tab.count(css(".thumbnail path")) == 12

  // The first bar is 400 of 500, so its top is 16 down in a picture that's 80 tall.
  expect tab.attribute(css(".thumbnail path:first-child"), "d")?.contains(",16") == true
}

test "random clicking and typing never breaks the page" {
  set_time_limit(120s)
  tab = open_tab("/")
  tab.set_frame_rate(10)
  tab.click("Collapsing")
  wait(6s)
  tab.run_random_steps(80)
}
