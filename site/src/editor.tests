import test_tabs { BrowserTab, css, open_tab, role, wait }
import ./driving { choose, copy_link, enter, fill_in }
import ./reading { heights, nose_growth, readings }

with test_tabs

fn edit_to(tab: BrowserTab, lines: Str) {
  tab.click("Edit")
  tab.type("Records", lines)
  tab.click("Draw the chart")
}

test "figures entered in mid show end the show, and are still there after a reload" {
  tab = open_tab("/")
  tab.click("Soaring")
  wait(2.5s)
  enter(tab, "Cones", "May, 120\nJune, -30\nJuly, 90.5")
  wait(10s)
  expect readings(tab) == ["−24.6%", "−24.6%", "0"] and nose_growth(tab) == 0.0
  expect heights(tab, 240) == [240, 60, 181]

  tab.reload()
  expect tab.texts(css(".value")) == ["120", "−30", "90.5"]
  tab.click("Edit")
  expect tab.value("Records") == "May, 120\nJune, -30\nJuly, 90.5"
  expect tab.is_visible("3 records. This replaces your saved “Cones”.")
}

test "the editor says how to write decimals" {
  tab = open_tab("/")
  tab.click("Enter your own")
  expect tab.has_text(css("form small"), "Write decimals with a point, as in 1200.5.")
}

test "a mistake is pointed out, and nothing can be drawn until it's mended" {
  tab = open_tab("/")
  fill_in(tab, "Cones", "May, 120\nJune, lots")
  expect tab.has_text(css(".feedback"), "Line 2 needs a plain number")
  expect tab.is_disabled("Draw the chart")
  tab.type("Records", "May, 120\nJune, 130")
  expect not tab.is_disabled("Draw the chart")
}

test "a half-filled form isn't thrown away without asking" {
  tab = open_tab("/")
  fill_in(tab, "Cones", "May, 120")
  tab.press("escape")
  tab.click("Keep editing")
  expect tab.value("Records") == "May, 120"
  tab.click("Cancel")
  tab.click("Discard")
  expect not tab.is_visible("Draw the chart") and tab.is_visible("Library visits")
}

test "the browser asks before a reload throws away what's been typed" {
  tab = open_tab("/")
  fill_in(tab, "Cones", "May, 120")
  tab.reload()
  expect tab.browser_messages() == ["Leave site?"]
}

fn open_file(tab: BrowserTab, contents: [u8]) {
  tab.add_file("cones.csv", "text/csv", contents)
  tab.type(css("input[type=file]"), "cones.csv")
}

test "a file replaces typed records only if the teacher agrees" {
  (answer, kept) = each(("Keep editing", "May, 120"), ("Discard", "June,5"))
  tab = open_tab("/")
  fill_in(tab, "Cones", "May, 120")
  open_file(tab, "June,5")
  expect tab.value("Records") == "May, 120"
  tab.click(answer)
  expect tab.value("Records") == kept
}

test "a file that isn't text is refused, and what was typed stays" {
  tab = open_tab("/")
  fill_in(tab, "", "May, 4")
  open_file(tab, [255, 254, 77, 0, 200])
  expect tab.is_visible("That file isn’t text. Save it as CSV (UTF-8) first.")
  expect tab.value("Records") == "May, 4"
}

// Everything but typing and drawing that can be done while the editor is open.
type Interruption = escape | cancel | reload | leave | follow_link | open_file

test "the editor asks just when something that was typed would be lost" {
  set_time_limit(120s)
  interruption = Interruption.all[each(0..Interruption.all.size)]
  field: Str? = each(none, "Title", "Unit", "Records")
  tab = open_tab("/")
  address = copy_link(tab)
  tab.click(each("Enter your own", "Edit"))
  if field is some(name) { tab.type(name, "An hour’s work") }

  match interruption {
    :escape => tab.press("escape")
    :cancel => tab.click("Cancel")
    :reload => tab.reload()
    :leave => tab.visit("/?elsewhere")
    :follow_link => tab.visit(address)
    :open_file => open_file(tab, "May,4\nJune,5")
  }

  is_at_risk = match interruption {
    :follow_link => false
    :open_file => field == "Records"
    else => field is not none
  }

  was_asked = tab.is_visible("Keep editing") or tab.browser_messages() == ["Leave site?"]
  expect was_asked == is_at_risk

  // A test's browser always agrees to leave.
  if field is some(name) and interruption is not (:reload | :leave) {
    if was_asked { tab.click("Keep editing") }
    expect tab.value(name) == "An hour’s work"
  }
}

test "a CSV file fills in the records" {
  tab = open_tab("/")
  tab.click("Enter your own")
  open_file(tab, "\u{feff}Month,Cones\r\nMay,4\r\nJune,5\r\n")
  expect tab.is_visible("2 records. “Month, Cones” is skipped as a heading.")
}

test "a heading with digits in it is skipped with a notice, from a file or a paste" {
  tab = open_tab("/")
  tab.click("Enter your own")
  open_file(tab, "Year,CO2\n2020,414.2\n2021,416.4")
  expect tab.is_visible("2 records. “Year, CO2” is skipped as a heading.")
  tab.type("Records", "")
  tab.paste("Records", "Year\tDeaths per 100,000\n2020\t414.2\n2021\t416.4")
  expect tab.is_visible("2 records. “Year, Deaths per 100,000” is skipped as a heading.")
  tab.click("Draw the chart")
  expect tab.texts(css(".value")) == ["414.2", "416.4"]
}

test "saved figures can be chosen beside the samples, forgotten, and brought back" {
  tab = open_tab("/")
  enter(tab, "Cones", "May, 4\nJune, 6")
  choose(tab, "Forget “Cones”")
  tab.click("Choose figures")
  expect not tab.is_visible("Cones (yours)")
  tab.click("Bicycle thefts (made up)")
  expect readings(tab)[0] == "−40%"
  tab.click("Undo")
  choose(tab, "Cones (yours)")
  expect readings(tab)[0] == "+50%"
}

test "saving or forgetting one series leaves the others as they were" {
  tab = open_tab("/")
  for (title, last) in [("Cones", 6), ("Tubs", 5), ("Lollies", 3), ("Cones", 8)] {
    enter(tab, title, "May, 4\nJune, {last}")
  }

  tab.click("Replace")
  choose(tab, "Lollies (yours)")
  choose(tab, "Forget “Lollies”")
  tab.reload()
  expect readings(tab)[0] == "+100%"
  choose(tab, "Tubs (yours)")
  expect readings(tab)[0] == "+25%"
  tab.click("Choose figures")
  own = tab.texts(role(:menuitemradio)).filter(text => text.ends_with("(yours)"))
  expect own == ["Tubs (yours)", "Cones (yours)"]
}

test "figures are drawn even if they can't be saved" {
  tab = open_tab("/")
  tab.set_storage_full(true)
  enter(tab, "Cones", "May, 4\nJune, 6")
  expect readings(tab)[0] == "+50%"
}

test "two tabs keep each other's figures" {
  tabs = [open_tab("/"), open_tab("/")]
  for i, tab in tabs { fill_in(tab, "Class {i}", "May, 4\nJune, 6") }
  for tab in tabs { tab.click("Draw the chart") }
  tabs[0].click("Choose figures")
  expect tabs[0].is_visible("Class 0 (yours)") and tabs[0].is_visible("Class 1 (yours)")
}

test "the longest series can be performed, and all that's hidden is listed" {
  set_time_limit(120s)
  tab = open_tab("/")
  tab.set_frame_rate(10)
  lines = List.filled_by(120, i => "{1900 + i}, {1_000_000_000 + i * i * 991_731}")
  enter(tab, "", lines.join("\n"), pasted: true)
  tab.click("Soaring")
  wait(11s)
  expect tab.count(css(".mark")) == 120
  tab.click("Holding steady")
  wait(4s)
  expect tab.is_visible("It hides 80 records:")
  expect tab.texts(css(".hidden-records li"))
    == ["1900 to 1979: lowest 1,000,000,000, highest 7,189,393,171"]
}

test "a late Undo doesn't replace newer figures that have the same title" {
  tab = open_tab("/")
  enter(tab, "Cones", "May, 4\nJune, 6")
  choose(tab, "Forget “Cones”")
  enter(tab, "Cones", "May, 4\nJune, 8")
  tab.click("Undo")
  tab.reload()
  expect readings(tab)[0] == "+100%"
}

test "a second untitled series doesn't erase the first without asking" {
  tab = open_tab("/")
  for last in [6, 8] { enter(tab, "", "May, 4\nJune, {last}") }

  expect readings(open_tab("/"))[0] == "+50%"
  tab.click("Keep it")
  tab.type("Title", "Tubs")
  tab.click("Draw the chart")
  expect readings(tab)[0] == "+100%"
  choose(tab, "Our figures (yours)")
  expect readings(tab)[0] == "+50%"
}

test "a late Undo offers to replace newer figures, rather than doing nothing" {
  tab = open_tab("/")
  enter(tab, "Cones", "May, 4\nJune, 6")
  choose(tab, "Forget “Cones”")
  enter(tab, "Cones", "May, 4\nJune, 8")
  tab.click("Undo")
  expect tab.is_visible("Replace your saved “Cones”?")
  tab.click("Replace")
  tab.reload()
  expect readings(tab)[0] == "+50%"
}

test "an edit is saved without a question, unless it would lose another tab's" {
  tab = open_tab("/")
  enter(tab, "Cones", "May, 4\nJune, 6")
  stale = open_tab("/")
  edit_to(tab, "May, 4\nJune, 8")
  edit_to(stale, "May, 4\nJune, 5")
  expect readings(open_tab("/"))[0] == "+100%"

  // This yes was for figures that have changed again since.
  edit_to(tab, "May, 4\nJune, 7")
  stale.click("Replace")
  expect readings(open_tab("/"))[0] == "+75%"
  stale.click("Replace")
  expect readings(open_tab("/"))[0] == "+25%"
}
