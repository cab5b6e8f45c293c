import test_tabs { BrowserTab, css, wait }
import ./driving {
  after_selling, build_for, choose, finish_show, keep, open_with, start_at, winning_lie,
}
import ./helpers { Small, SmallFigures, dated, small_series, yearly }
import ./ink { ink_of, shows_change, shows_variation }
import ./nose
import ./reading {
  cells, darker_marks, heights, mark_sizes, nose_growth, outlines, readings, speech, verdict,
}
import ./rehearsal { Pitch }
import ./samples
import ./series { Figure, max_records }
import ./tricks { Trick }

with test_tabs

fn number(reading: Str) -> F64 {
  reading.replace("−", "-").replace(",", "").replace("%", "").to_float()
    else panic("that isn't a number")
}

fn expect_stage_to_agree_with_readings(tab: BrowserTab) {
  [real, apparent, gap] =
    readings(tab).map(text => number(text)) else panic("there are three readings")
  is_by_area = tab.has_text(css(".apparent"), "balloon, by area")
  inks = outlines(tab).map(path => ink_of(path, is_by_area))
  by_size = inks.sorted_by(mark => mark.size)
  (smallest, largest) = (by_size[0], by_size[inks.size - 1])
  is_variation = tab.is_visible("Apparent variation")
  if is_variation {
    expect shows_variation(largest, smallest, apparent)
  } else {
    expect shows_change(inks[0], inks[inks.size - 1], apparent)
  }

  darker = darker_marks(tab)
  if is_variation and tab.count(css(".worn")) > 0 {
    expect darker.size <= 2
    for extreme in [smallest, largest] { expect darker.any(i => inks[i].could_equal(extreme)) }
  } else {
    expect darker == [0, inks.size - 1]
  }

  expect ((apparent - real).abs() - gap).abs() <= 1e-9 * max(gap, 1.0)

  // The nose has stopped growing long before a billion points.
  tenths = (gap * 10.0).round().to_int_clamped(0, 10_000_000_000)
  expect nose_growth(tab) == F64(nose.growth(tenths))
}

test "the drawing, the readings, the nose and the notebook agree on any combination" (
  numbers: SmallFigures,
  pitch: Pitch,
  choice: u8,
) {
  set_time_limit(120s)
  tab = open_with(small_series(numbers))
  tab.click(pitch.label)
  scores = cells(tab, "notebook", 2)
  honest_row = cells(tab, "notebook", 1).find_where(tricks => tricks.starts_with("No tricks"))
    else panic("he tries the honest chart")
  for row in [0, choice % scores.size] {
    if row > 0 {
      tab.click(css(".notebook tbody tr:nth-child({row + 1}) button"))
    }

    finish_show(tab)
    expect_stage_to_agree_with_readings(tab)
    expect readings(tab)[..2] == [scores[honest_row], scores[row]]

    worn = tab.texts(css(".worn h3")).join(" + ")
    expect cells(tab, "notebook", 1)[row].replace(" His pick", "")
      == if worn == "" { "No tricks" } else { worn }
  }
}

test "his nose measures the spike that he hides to sell holding steady" {
  figures = yearly([2.5, 1.8, 0.9, 2.6, 9.1, 7.3, 2.5], first_year: 2018)
  tab = after_selling("Holding steady", figures: figures)
  expect tab.texts(css(".worn h3")) == ["Cropped dates", "Running total", "Stretched axis"]
  expect tab.texts(css(".date")) == ["2018", "2019", "2020"]
  expect readings(tab) == ["90.1%", "4.1%", "86"] and darker_marks(tab) == [0, 2]
  expect nose_growth(tab) == F64(nose.growth(860))

  tab.click("Pull off Running total")
  wait(3s)
  expect readings(tab) == ["90.1%", "5.8%", "84.3"]
  tab.click("Pull off Cropped dates")
  wait(3s)
  expect readings(tab) == ["90.1%", "7.5%", "82.6"] and darker_marks(tab) == [2, 4]
  tab.click("Pull off Stretched axis")
  wait(3s)
  expect readings(tab) == ["90.1%", "90.1%", "0"] and darker_marks(tab) == [0, 6]
  expect nose_growth(tab) == 0.0
  tab.click("Put back Stretched axis")
  expect readings(tab) == ["90.1%", "7.5%", "82.6"] and darker_marks(tab) == [2, 4]
}

test "a hump between equal ends is measured by its variation, until another claim is picked" {
  tab = after_selling("Holding steady", figures: yearly([100, 200, 100]))
  expect tab.texts(css(".worn h3")) == ["Stretched axis"]
  expect readings(tab) == ["50%", "4.5%", "45.5"] and darker_marks(tab) == [0, 1]
  expect tab.texts(css(".stage dt")) == ["Real variation", "Apparent variation", "Nose"]
  expect tab.is_visible("largest figure to smallest, as entered")
  expect tab.is_visible("largest to smallest bar, by height")
  expect tab.has_text(css(".method"), "between the two variations")

  tab.click("Watch Inflated symbols")
  finish_show(tab)
  expect readings(tab) == ["50%", "75%", "25"]
  expect tab.is_visible("largest to smallest balloon, by area")

  tab.click("Soaring")
  finish_show(tab)
  expect readings(tab) == ["0%", "+3,500%", "3,500"] and darker_marks(tab) == [0, 2]
  expect tab.texts(css(".stage dt")) == ["Real change", "Apparent change", "Nose"]
  expect tab.is_visible("first figure to last, as entered")
  expect tab.is_visible("first to last balloon, by area")
  expect tab.has_text(css(".method"), "between the two changes")
}

test "figures on both sides of zero vary by more than 100%" {
  tab = after_selling("Holding steady", figures: yearly([50, -50, 50]))
  expect tab.texts(css(".worn h3")) == ["Running total", "Stretched axis"]
  expect readings(tab) == ["200%", "9.1%", "190.9"]
  tab.click("Pull off Stretched axis")
  expect readings(tab) == ["200%", "100%", "100"]
}

test "he plays nothing if no trick beats the honest chart" {
  tab = after_selling("Holding steady", figures: yearly([5, 5, 5, 5]))
  expect speech(tab)
    == "I tried 24 combinations, and none beats the honest chart. How embarrassing."
  expect tab.count(css(".tag")) == 0
  expect tab.is_visible("There’s nothing to pull off. Try another claim.")
}

test "he improves on a claim that's true already" {
  tab = open_with(none)
  choose(tab, "Exam pass rate (made up)")
  tab.click("Holding steady")
  expect speech(tab) == "Holding steady? That’s true already. But why stop there?"
  finish_show(tab)
  expect readings(tab) == ["3.4%", "0.1%", "3.3"]
}

test "the largest possible totals are drawn and measured in a browser too" {
  set_time_limit(120s)
  largest: Figure = 99_999_999_999.999
  tab = open_with(yearly(List.filled(max_records, largest)))
  tab.reload()
  expect cells(tab, "ledger", 2).all(text => text == "99,999,999,999.999")
  tab.click("Soaring")
  tab.click("Watch Running total + Inflated symbols")
  finish_show(tab)
  expect cells(tab, "ledger", 3)[119] == "11,999,999,999,999.88"

  // The last balloon is 120 times as tall as the first, and has 14,400 times its area.
  expect readings(tab) == ["0%", "+1,439,900%", "1,439,900"]
  tab.click("Watch Running total + Stretched axis + Inflated symbols")
  finish_show(tab)
  expect_stage_to_agree_with_readings(tab)

  tab.click("Holding steady")
  tab.click("Watch Running total")
  finish_show(tab)
  expect readings(tab) == ["0%", "99.2%", "99.2"]
  tab.click("Watch Running total + Stretched axis + Inflated symbols")
  finish_show(tab)
  expect_stage_to_agree_with_readings(tab)
}

test "the verdict and his reaction follow their lie, and his notebook doesn't" {
  tab = build_for("Collapsing")
  notebook = tab.texts(css(".notebook"))
  expect verdict(tab) == "Not convincing. Your +25% loses to his −96.9%."
  expect tab.has_text(css(".speech"), "The strings are yours")
  keep(tab, "2019", "2022")
  expect verdict(tab) == "Not convincing. Your −10% loses to his −96.9%."
  start_at(tab, "420")
  expect verdict(tab) == "Convincing. Your −90.4% loses to his −96.9%."
  expect tab.has_text(css(".speech"), "Not bad") and tab.count(css(".mood-sly")) == 1
  tab.click("Inflated symbols")
  expect verdict(tab) == "Convincing. Your −99.1% beats his −96.9%."
  expect tab.has_text(css(".speech"), "Out-lied") and tab.count(css(".mood-caught")) == 1
  start_at(tab, "415")
  expect verdict(tab) == "Convincing. Your −96.9% ties with his −96.9%."
  expect readings(tab)[2] == "121.9" and tab.has_text(css(".speech"), "A dead heat")
  start_at(tab, "425")
  expect verdict(tab) == "Not convincing. Your −18.9% loses to his −96.9%."
  expect tab.has_text(css(".speech"), "Tut, tut") and tab.texts(css(".notebook")) == notebook
}

test "he mocks a lie that goes the wrong way, and then their retreat from it" {
  tab = build_for("Collapsing", figures: yearly([5, 5, 5, 5]))
  tab.click("Running total")
  expect verdict(tab) == "Not convincing. Your +300% loses to his −93.8%."
  expect speech(tab) == "You call that a lie? It wouldn’t fool a cricket."
  tab.click("Pull off Running total")
  expect speech(tab) == "Back to the honest chart. Lost your nerve?"
}

test "scores that round alike tie, however many tricks each took" {
  tab = winning_lie()
  start_at(tab, "415.01")
  expect verdict(tab) == "Convincing. Your −96.9% ties with his −96.9%."

  flat = build_for("Holding steady", figures: yearly([5, 5, 5, 5]))
  flat.click("Inflated symbols")
  expect verdict(flat) == "Convincing. Your 0% ties with his 0%."
}

test "their lie is judged by the current claim, and only while they build" {
  tab = winning_lie()
  tab.click("Soaring")
  expect verdict(tab) == ""
  tab.click("Build your own lie")
  expect verdict(tab) == "Not convincing. Your −99.1% loses to his +67,968.8%."
  for switch in ["Inflated symbols", "Running total"] { tab.click(switch) }
  start_at(tab, "450")
  expect verdict(tab) == "Convincing. Your +6,018.2% loses to his +67,968.8%."
}

test "their axis under negative figures ends at the highest, so the bars can be seen" {
  tab = build_for("Soaring", figures: dated(["a", "b", "c", "d"], [-1005, -1003, -1002, -1001]))
  start_at(tab, "-1006")
  wait(3s)
  expect tab.texts(css(".tick")) == ["−1,006", "−1,005", "−1,004", "−1,003", "−1,002", "−1,001"]

  // The plot is 248 tall.
  expect heights(tab, 1) == [1, 3, 4, 5] and mark_sizes(tab)[3].1 == 248.0
  expect verdict(tab) == "Convincing. Your +400% beats his +300.1%."

  tab.click("Upside-down axis")
  expect readings(tab)[1] == "−0.3%" and tab.has_text(css(".rack"), "Puts 500 at the bottom")
}

test "for holding steady, the lower score wins" {
  tab = build_for("Holding steady", figures: samples.all[3])
  start_at(tab, "-7000")
  expect verdict(tab) == "Convincing. Your 9.5% loses to his 3.4%."
  keep(tab, "2024", "2026")
  expect verdict(tab) == "Convincing. Your 2.9% beats his 3.4%."
  expect readings(tab) == ["133.3%", "2.9%", "130.4"]
}

test "the drawing, the readings, the verdict and the notebook agree on any lie" (
  numbers: SmallFigures,
  pitch: Pitch,
  start: Small,
  played: List<Trick>,
) {
  set_time_limit(120s)
  figures = small_series(numbers)
  tab = build_for(pitch.label, figures: figures)
  start_at(tab, "{start - 1}")
  if played.has(:crop) and numbers.size > 3 { keep(tab, "2002", "{2000 + numbers.size}") }
  for trick in [Trick.total, :flip, :inflate] {
    if played.has(trick) { tab.click(trick.title) }
  }

  wait(3s)
  expect_stage_to_agree_with_readings(tab)

  (theirs, his) = (readings(tab)[1], cells(tab, "notebook", 2)[0])
  (sign, enough) = match pitch {
    :soaring => (1.0, 50.0)
    :collapsing => (-1.0, 50.0)
    :steady => (-1.0, -10.0)
  }

  lead = sign * (number(theirs) - number(his))
  standing = if lead > 0.0 { "beats" } else if lead < 0.0 { "loses to" } else { "ties with" }
  opening = if sign * number(theirs) >= enough { "Convincing" } else { "Not convincing" }
  expect verdict(tab) == "{opening}. Your {theirs} {standing} his {his}."
}
