import test_tabs { css, open_tab, wait }
import ./reading { cells, readings }

with test_tabs

test "the ledger keeps every entered figure, and shows what each trick makes of it" {
  entered = "400 418 431 455 472 458 441 425 452 476 490 500"
  tab = open_tab("/")
  expect cells(tab, "ledger", 3).join(" ") == entered
  tab.click("Collapsing")
  tab.click("Watch Cropped dates + Running total")
  wait(8s)
  expect cells(tab, "ledger", 1)[4] == "2019"
  expect cells(tab, "ledger", 2).join(" ") == entered
  expect cells(tab, "ledger", 3).join(" ")
    == "{"Hidden ".repeat(4)}472 930 1,371 1,796{" Hidden".repeat(4)}"
}

test "the notebook lists all that he tried, and he performs the one at the top" {
  tab = open_tab("/")
  expect cells(tab, "notebook", 1) == []
  tab.click("Soaring")
  wait(10s)
  expect cells(tab, "notebook", 1)[0]
    == "Running total + Shortened axis + Inflated symbols His pick"

  // The totals run from 400 to 5,418, or to 4,918 if cropped. Each loses 200 and is then squared.
  scores = cells(tab, "notebook", 2)
  expect scores.size == 24 and scores[..2] == ["+67,968.8%", "+55,548.8%"]
  expect readings(tab)[1] == scores[0]
}

test "steadiness is scored by how much the marks vary" {
  tab = open_tab("/")
  tab.click("Holding steady")

  // The tallest bar is 5,472, and the shortest is 31 less.
  expect cells(tab, "notebook", 2)[0] == "0.6%"
}

test "watching a weaker combination replaces the tricks on the stage" {
  tab = open_tab("/")
  tab.click("Soaring")
  wait(10s)
  tab.click("Watch Inflated symbols")
  expect tab.is_visible("That one wasn’t my pick, but if you insist…")
  wait(4s)
  expect tab.texts(css(".tag h3")) == ["Inflated symbols"]
  expect readings(tab) == ["+25%", "+56.3%", "31.3"]
}
