import json
import test_tabs { BrowserTab, css, open_tab, wait }
import ./driving { build_for, keep, open_with, start_at }
import ./helpers { Small, SmallFigures, small_series }
import ./reading { cells, darker_marks, outlines, readings }

with test_tabs

type Step = sell(Pitch) | watch(u8) | pause | next | linger | cord(u8) | build(Choice)
type Choice = crop(u8, u8) | start(Small) | total | flip | inflate
type Steps = List<Step> where 6 <= it.size <= 14

fn take_step(tab: BrowserTab, step: Step) {
  match step {
    :sell(pitch) => tab.click(pitch.label)
    :watch(row) => click_in_row(tab, ".notebook tbody tr", row)
    :pause => click_if_there(tab, ".prompt .row button:first-child")
    :next => click_if_there(tab, ".prompt .row button:last-child")
    :linger => wait(6s)
    :cord(row) => click_in_row(tab, ".tag", row)
    :build(choice) => build_with(tab, choice)
  }
}

fn build_with(tab: BrowserTab, choice: Choice) {
  tab.click("Build your own lie")
  dates = cells(tab, "ledger", 1)
  match choice {
    :crop(skipped, dropped) => if dates.size > 3 {
      keep(tab, dates[skipped % 3], dates[dates.size - 1 - dropped % 3])
    }
    :start(start) => start_at(tab, "{start}")
    :total => tab.click("Running total")
    :flip => tab.click("Upside-down axis")
    :inflate => tab.click("Inflated symbols")
  }
}

fn click_in_row(tab: BrowserTab, rows: Str, choice: Int) {
  count = tab.count(css("{rows} button"))
  if count > 0 {
    tab.click(css("{rows}:nth-child({choice % count + 1}) button"))
  }
}

fn click_if_there(tab: BrowserTab, selector: Str) {
  if tab.count(css(selector)) > 0 { tab.click(css(selector)) }
}

// What the tags ought to list, going by the ledger: the cropped records, and then the buried ones.
fn unreadable_records(tab: BrowserTab) -> List<Text> {
  (dates, entered) = (cells(tab, "ledger", 1), cells(tab, "ledger", 2))
  var cropped = List<Int>(), buried = List<Int>()
  for i, plotted in cells(tab, "ledger", 3) {
    if plotted == "Hidden" { cropped.push(i) } else if plotted != entered[i] { buried.push(i) }
  }

  lines_for(cropped, dates, entered) + lines_for(buried, dates, entered)
}

// What one tag ought to say of these rows of the ledger.
fn lines_for(rows: [Int], dates: [Text], entered: [Text]) -> List<Text> {
  if rows.size <= 8 { return rows.map(row => "{dates[row]}: {entered[row]}") }

  firsts = rows.filter(row => not rows.has(row - 1))
  lasts = rows.filter(row => not rows.has(row + 1))
  List.filled_by(firsts.size, i => {
    (first, last) = (firsts[i], lasts[i])
    figures = entered[first..last + 1].sorted_by(
      text => text.replace("−", "-").to_int() else panic("small figures are whole")
    )
    (lowest, highest) = (figures[0], figures[figures.size - 1])
    if first == last {
      "{dates[first]}: {lowest}"
    } else if lowest == highest {
      "{dates[first]} to {dates[last]}: all {lowest}"
    } else {
      "{dates[first]} to {dates[last]}: lowest {lowest}, highest {highest}"
    }
  })
}

test "whatever a class does, the figures stay as entered and all that's hidden is listed" (
  numbers: SmallFigures,
  pitch: Pitch,
  steps: Steps,
) {
  set_time_limit(120s)
  figures = small_series(numbers)
  entered = figures.records.map(record => series.amount_text(record.value))
  tab = open_with(figures)
  wait(3s)
  (saved, drawn) = (tab.stored(:local, "shelf"), outlines(tab))
  expect saved == "\{\"series\":[{json.encode(figures)}]}"

  tab.click(pitch.label)
  wait(6s)
  for step in steps {
    take_step(tab, step)
    expect cells(tab, "ledger", 2) == entered
    expect tab.stored(:local, "shelf") == saved
    expect tab.texts(css(".hidden-records li")) == unreadable_records(tab)
  }

  // Unlike `finish_show`, this doesn't wait, so the cords are pulled in mid morph.
  while tab.is_visible("Next trick") { tab.click("Next trick") }
  for title in tab.texts(css(".worn h3")) { tab.click("Pull off {title}") }
  wait(3s)
  expect outlines(tab) == drawn and readings(tab)[2] == "0"
  expect darker_marks(tab) == [0, entered.size - 1]
}

// Some of these look alike on a page, and one looks like a date that has been given its position.
table Date   | typed: Text {
  monday     | "Mon"
  lower_case | "mon"
  numbered   | "Mon (#1)"
  week       | "Week 1"
  wide_gap   | "Week  1"
  no_break   | "Week\u{a0}1"
}

type Entries = List<(Date, Small)> where 4 <= it.size <= 12

test "whatever the dates, each record has a name of its own, which the tags and menus use too" (
  entries: Entries,
) {
  set_time_limit(120s)
  var figures = small_series(entries.map(((_, number)) => number))
  for i, (date, _) in entries { figures.records[i].label = date.typed }
  tab = build_for("Soaring", figures: figures)
  names = cells(tab, "ledger", 1)
  expect Set.of(names).size == entries.size
  expect tab.texts(css("option")) == names + names

  first = if figures.records[1].value == 0 { 0 } else { 1 }
  last = first + entries.size - 2
  tab.type("Keep from", "{first}")
  tab.type("Keep to", "{last}")
  for button in ["Crop", "Running total"] { tab.click(button) }
  start_at(tab, "1000")
  lines = tab.texts(css(".tag p"))
  expect lines[0] == "Shows only {names[first]} to {names[last]}."
  expect tab.texts(css(".hidden-records li")) == unreadable_records(tab)

  totals = cells(tab, "ledger", 3)
  reasons = List.filled_by(names.size, i => "since the total at {names[i]} is {totals[i]}.")
  expect reasons.any(reason => lines[lines.size - 1].contains(reason))
}

// The tab is hidden and shown by turns, for this many half seconds each.
type Spell = Int where 1 <= it <= 16
type Spells = List<Spell> where 1 <= it.size <= 5

test "however the tab comes and goes, each trick is watched before the next" (spells: Spells) {
  set_time_limit(120s)
  tab = open_tab("/")
  tab.set_frame_rate(2)
  tab.click("Collapsing")
  var played = 0, watched = 0s
  for i, spell in spells {
    is_showing = i % 2 == 1
    if is_showing { tab.show() } else { tab.hide() }
    for _ in 0..spell {
      wait(500ms)
      if is_showing { watched += 500ms }
      if tab.count(css(".worn")) > played {
        expect watched >= 1.5s
        played += 1
        watched = 0s
      }
    }
  }

  tab.show()
  wait(11s)
  expect tab.count(css(".worn")) == 3
}
