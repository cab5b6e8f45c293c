import test_tabs { BrowserTab, css, open_tab, role, wait }
import ./driving { build_for, choose, copy_link, enter, keep, start_at, winning_lie }
import ./helpers { dated, yearly }
import ./reading { cells, outlines, readings, speech, verdict }

with test_tabs

// The title has characters that mean something in an address.
fn link_to_cafe_show(teacher: BrowserTab) -> Text {
  enter(teacher, "Café #1 & co", "May, 10\nJune, 8")
  teacher.click("Soaring")
  copy_link(teacher)
}

test "a link performs the teacher's figures and claim on a student's device" {
  teacher = open_tab("/")
  student = open_tab(link_to_cafe_show(teacher), browser: "phone")
  wait(10s)
  expect student.is_visible("Café #1 & co: soaring!")
  expect readings(student) == readings(teacher) and readings(student)[0] == "−20%"
}

test "a reload keeps a link's figures, until others are chosen" {
  student = open_tab(link_to_cafe_show(open_tab("/")), browser: "phone")
  student.reload()
  expect student.is_visible("Café #1 & co")
  choose(student, "Library visits (made up)")
  student.reload()
  expect student.is_visible("Library visits")
}

test "a link works in a tab that's already open" {
  student = open_tab("/", browser: "phone")
  student.visit(link_to_cafe_show(open_tab("/")))
  expect student.is_visible("Café #1 & co")
}

test "a link's figures are taken exactly, or else refused" {
  (first, shown) = each(
    ("99999999999.999", "99,999,999,999.999"),
    ("1.0005", ""),
    ("100000000000.001", ""),
    ("0", ""),
  )
  sent = json.encode(Lesson { series: yearly([7, 2]), pitch: none }).replace("7.000", first)
  student = open_tab("/#{codec.base64_url(sent)}")
  expect student.is_visible("That link is damaged. Ask for it again.") == (shown == "")
  expect cells(student, "ledger", 2)[0] == if shown == "" { "400" } else { shown }
  expect student.stored(:local, "shelf") is none
}

test "a link that was cut short says so" {
  student = open_tab(link_to_cafe_show(open_tab("/")).first_bytes(50), browser: "phone")
  expect student.is_visible("That link is damaged. Ask for it again.")
  expect student.is_visible("Library visits")
}

fn open_elsewhere(address: Str) -> BrowserTab {
  tab = open_tab(address, browser: "phone")
  tab.set_frame_rate(2)
  tab
}

test "a link plays the tricks that were on in his order, and leaves them ready to change" {
  author = build_for("Collapsing")
  author.click("Inflated symbols")
  start_at(author, "420")
  keep(author, "2018", "2022")
  author.click("Running total")
  author.click("Pull off Running total")

  rival = open_elsewhere(copy_link(author))
  titles: List<Text> = ["Cropped dates", "Shortened axis", "Inflated symbols"]
  for played in 0..=3 {
    expect rival.texts(css(".tag h3")) == titles[..played]
    wait(3.5s)
  }

  expect readings(rival) == ["+25%", "−98%", "123"] and outlines(rival) == outlines(author)
  expect verdict(rival) == "Convincing. Your −98% beats his −96.9%."
  expect rival.stored(:local, "shelf") is none and rival.value("Start the axis at") == "420"

  keep(rival, "2019", "2022")
  rival.click("Pull off Inflated symbols")
  expect readings(rival)[1] == "−90.4%"
}

test "a link carries a resting axis, but not the setting of a trick that's off" {
  author = winning_lie()
  author.click("Pull off Cropped dates")
  rival = open_elsewhere(copy_link(author))
  wait(10s)
  expect rival.texts(css(".tag h3")) == ["Shortened axis", "Inflated symbols"]
  expect rival.has_text(css(".rack"), "Resting") and outlines(rival) == outlines(author)
  keep(rival, "2019", "2022")
  expect readings(rival)[1] == "−99.1%"
}

test "a link carries an axis that starts below negative figures" {
  figures = dated(["a", "b", "c", "d"], [-1005, -1003, -1002, -1001])
  author = build_for("Soaring", figures: figures)
  start_at(author, "−1006")
  rival = open_elsewhere(copy_link(author))
  expect speech(rival) == "Somebody else’s lie, on my stage? This had better be good."
  wait(5s)
  expect rival.texts(css(".tick")) == ["−1,006", "−1,005", "−1,004", "−1,003", "−1,002", "−1,001"]
  expect verdict(rival) == "Convincing. Your +400% beats his +300.1%."
}

test "a link is to their chart while they build, however honest, and otherwise to his show" {
  is_building = each(true, false)
  author = if is_building { build_for("Collapsing") } else { winning_lie() }
  if not is_building { author.click("Collapsing") }
  rival = open_elsewhere(copy_link(author))
  wait(12s)
  expect readings(rival)[1] == if is_building { "+25%" } else { "−96.9%" }
  rival.click("Build your own lie")
  expect rival.count(css(".tag")) == 0
}

test "a linked lie replaces theirs, and goes on playing if they leave it and come back" {
  address = copy_link(winning_lie())
  rival = build_for("Soaring")
  rival.click("Running total")
  rival.visit(address)
  wait(3s)
  rival.click("Pause")
  rival.click("Soaring")
  rival.click("Build your own lie")
  expect rival.texts(css(".tag h3")) == ["Cropped dates"]
  wait(10s)
  expect verdict(rival) == "Not convincing. Your −99.1% loses to his +67,968.8%."
}

test "a link to a lie plays again in the same tab, after the lie has been changed" {
  address = copy_link(winning_lie())
  rival = open_elsewhere(address)
  wait(12s)
  start_at(rival, "415")
  expect verdict(rival) == "Convincing. Your −96.9% ties with his −96.9%."
  rival.visit(address)
  expect rival.count(css(".waiting")) == 3
  wait(12s)
  expect verdict(rival) == "Convincing. Your −99.1% beats his −96.9%."
}

test "the warning about a link that was cut short stays until the whole link is opened" {
  address = copy_link(winning_lie())
  rival = open_elsewhere(address[..address.size - 20])
  wait(1m)
  expect rival.is_visible("That link is damaged. Ask for it again.")
  rival.visit(address)
  wait(1s)
  expect not rival.is_visible("That link is damaged. Ask for it again.")
  wait(12s)
  expect readings(rival)[1] == "−99.1%"
}

test "OK takes the warning away, and leaves the stage as it was" {
  address = copy_link(winning_lie())
  rival = open_elsewhere(address[..address.size - 20])
  expect rival.is_visible("That link is damaged. Ask for it again.")
  rival.click("OK")
  wait(1s)
  expect not rival.is_visible("That link is damaged. Ask for it again.")
  expect rival.texts(css("figure h2")) == ["Library visits"]
}

test "a link to his show plays again in the same tab, after another claim has been picked" {
  teacher = open_tab("/")
  teacher.set_frame_rate(2)
  teacher.click("Collapsing")
  address = copy_link(teacher)
  student = open_elsewhere(address)
  student.click("Soaring")
  wait(12s)
  expect readings(student)[1] == "+67,968.8%"
  student.visit(address)
  wait(12s)
  expect student.is_visible("Library visits: collapsing!") and readings(student)[1] == "−96.9%"
}

const linked_lessons = [
  Lesson { series: yearly([9, 5, 7, 8]), pitch: none },
  Lesson { series: yearly([9, 5, 7, 8]), pitch: :collapsing },
  Lesson { series: yearly([9, 5, 7, 8]), pitch: :soaring, lie: Lie {} },
  Lesson { series: yearly([2, 6]), pitch: :steady, lie: Lie { axis_start: 1, is_totaled: true } },
]

type Linked = Int where 0 <= it < linked_lessons.size
type Detour = sell(Pitch) | build | press | choose_figures | follow(Linked) | back | reload
type Detours = List<Detour> where it.size <= 4

fn address_of(linked: Linked) -> Text {
  "/#{codec.base64_url(json.encode(linked_lessons[linked]))}"
}

fn take_detour(tab: BrowserTab, detour: Detour) {
  match detour {
    :sell(pitch) => tab.click(pitch.label)
    :build => if tab.is_visible("Build your own lie") { tab.click("Build your own lie") }
    :press => for button in ["Pause", "Next trick", "Inflated symbols"] {
      if tab.count(role(:button, button)) > 0 { tab.click(button) }
    }
    :choose_figures => choose(tab, "Library visits (made up)")
    :follow(linked) => tab.visit(address_of(linked))
    :back => {
      tab.visit(address_of(0))
      tab.visit(address_of(3))
      tab.back()
    }
    :reload => tab.reload()
  }
}

// The claim, the tags and the words on the stage, as a link opens and then after each trick.
fn performance(tab: BrowserTab) -> List<Text> {
  parts = css(".claims [aria-pressed=true], .speech, figcaption, .reading, .scores, .rack")
  var seen = tab.texts(parts)
  while tab.is_visible("Next trick") {
    tab.click("Next trick")
    seen += tab.texts(parts)
  }

  seen
}

test "a link gives what it gave in a new tab, whatever has been done since" (
  linked: Linked,
  detours: Detours,
) {
  set_time_limit(120s)
  tab = open_elsewhere(address_of(linked))
  first = performance(tab)
  for detour in detours { take_detour(tab, detour) }
  tab.visit(address_of(linked))
  expect performance(tab) == first
}

type Visit = whole(Linked) | cut_short(Linked) | dismiss
type Visits = List<Visit> where it.size <= 6

test "there's one warning if the latest link was damaged, and otherwise none" (visits: Visits) {
  set_time_limit(120s)
  tab = open_elsewhere("/")
  for visit in visits {
    match visit {
      :whole(linked) => tab.visit(address_of(linked))
      :cut_short(linked) => tab.visit(address_of(linked).first_bytes(50))
      :dismiss => if tab.count(css(".toast")) > 0 { tab.click("Dismiss") }
    }

    wait(1s)
    expect tab.count(css(".toast"), showing: "damaged")
      == if visit is :cut_short(_) { 1 } else { 0 }
  }
}

test "a link with a setting that would be refused is damaged" {
  sent = codec.from_base64(copy_link(winning_lie())[2..])?.utf8_lossy() else panic("it's base64")
  for (setting, altered) in [
    (`"from":4,"to":8`, `"from":3,"to":6`),
    (`"from":4,"to":8`, `"from":0,"to":12`),
    (`"from":4,"to":8`, `"from":8,"to":4`),
    (`"from":4,"to":8`, `"from":4,"to":13`),
    (`"from":4`, `"from":-1`),
    (`"value":472.000`, `"value":0`),
    ("420.000", "420.0001"),
    ("420.000", "100000000001"),
    ("420.000", `"abc"`),
    (`"pitch":"collapsing",`, ""),
  ] {
    rival = open_elsewhere("/#{codec.base64_url(sent.replace(setting, altered))}")
    expect rival.is_visible("That link is damaged. Ask for it again.")
    expect not rival.is_visible("Build your own lie")
    rival.close()
  }
}

test "a link from before there were lies still starts his show" {
  records = `[{"label":"May","value":10.000},{"label":"June","value":8.000}]`
  sent =
    "\{\"series\":\{\"title\":\"Cones\",\"unit\":\"\",\"records\":{records}},\"pitch\":\"soaring\"}"
  student = open_elsewhere("/#{codec.base64_url(sent)}")
  wait(12s)
  expect student.is_visible("Cones: soaring!") and verdict(student) == ""
}

test "any lie that suits its figures is read back from its link" (lie: Lie, pitch: Pitch) {
  figures = yearly([4, 0, 6, 7, 8, 9])
  sent = Lesson { series: figures, pitch, lie }
  expect decode(codec.base64_url(json.encode(sent))) == if lie.suits(figures) { sent } else { none }
}

test "the largest lie is measured, and survives its link" {
  set_time_limit(120s)
  author = build_for("Soaring", figures: yearly(List.filled(series.max_records, 100_000_000_000)))
  keep(author, "2002", "2120")
  for switch in ["Running total", "Inflated symbols"] { author.click(switch) }
  start_at(author, "99999999999.999")

  // The first balloon is 0.001 tall, and the last is 11,800,000,000,000,001 times that.
  expect readings(author)[1] == "+13,924,000,000,000,002,360,000,000,000,000,000%"
  rival = open_elsewhere(copy_link(author))
  wait(16s)
  expect readings(rival) == readings(author) and outlines(rival) == outlines(author)

  start_at(rival, "-100,000,000,000")
  expect readings(rival)[1] == "+359,900%"
}
