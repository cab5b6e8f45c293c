import test_tabs { BrowserTab, open_tab, wait }
import ./helpers { yearly }
import ./reading { cells, copied_address, readings }

with test_tabs

fn copied_link(tab: BrowserTab) -> Text {
  tab.click("Enter your own")
  tab.type("Title", "Café #1 & co")
  tab.type("Records", "May, 10\nJune, 8")
  tab.click("Draw the chart")
  tab.click("Soaring")
  tab.click("Copy link")
  copied_address(tab)
}

test "a link performs the teacher's figures and claim on a student's device" {
  teacher = open_tab("/")
  student = open_tab(copied_link(teacher), browser: "phone")
  wait(10s)
  expect student.is_visible("Café #1 & co: soaring!")
  expect readings(student) == readings(teacher) and readings(student)[0] == "−20%"
}

test "a reload keeps a link's figures, until others are chosen" {
  student = open_tab(copied_link(open_tab("/")), browser: "phone")
  student.reload()
  expect student.is_visible("Café #1 & co")
  student.click("Choose figures")
  student.click("Library visits (made up)")
  student.reload()
  expect student.is_visible("Library visits")
}

test "a link works in a tab that's already open" {
  student = open_tab("/", browser: "phone")
  student.visit(copied_link(open_tab("/")))
  expect student.is_visible("Café #1 & co")
}

test "a link's figures are taken exactly, or else refused" {
  (first, shown) = each(
    ("99999999999.999", "99,999,999,999.999"),
    ("1.0005", ""),
    ("100000000000.001", ""),
    ("0", ""),
  )
  sent = json.encode(Lesson { series: yearly([7, 2]), pitch: none }).replace("7.000", first)
  student = open_tab("/#{codec.base64_url(sent)}")
  expect student.is_visible("That link is damaged. Ask for it again.") == (shown == "")
  expect cells(student, "ledger", 2)[0] == if shown == "" { "400" } else { shown }
  expect student.stored(:local, "shelf") is none
}

test "a link that was cut short says so" {
  student = open_tab(copied_link(open_tab("/")).first_bytes(50), browser: "phone")
  expect student.is_visible("That link is damaged. Ask for it again.")
  expect student.is_visible("Library visits")
}
