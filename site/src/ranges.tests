import ./chart { Crop, plot }
import ./helpers { yearly }

test "a crop has a range for each side that it cuts, even if that's one record" {
  sales = yearly([30, 90, -10, 20, 500, 1, 7, 40])
  expect cropped(sales, plot(sales, Crop { from: 4, to: 7 }, [:crop, :total])) == [
    Range { first: 0, last: 3, lowest: -10, highest: 90 },
    Range { first: 7, last: 7, lowest: 40, highest: 40 },
  ]
  expect cropped(sales, plot(sales, Crop { from: 0, to: 5 }, [:crop]))
    == [Range { first: 5, last: 7, lowest: 1, highest: 40 }]
}

test "a running total's range ends at each figure that's drawn as itself" {
  swings = yearly([5, 2, -7, 30, 0, 4, 9])
  middle = Crop { from: 1, to: 6 }

  // The totals are 5, 7, 0, 30, 30, 34 and 43.
  expect buried(swings, plot(swings, middle, [:total])) == [
    Range { first: 1, last: 2, lowest: -7, highest: 2 },
    Range { first: 4, last: 6, lowest: 0, highest: 9 },
  ]

  // Without the 5, they never reach zero.
  expect buried(swings, plot(swings, middle, [:crop, :total]))
    == [Range { first: 2, last: 5, lowest: -7, highest: 30 }]
}

test "records that are alike are in one range only if they're next to each other" {
  repeats = Series { ..yearly([1, 1]), records: List.filled(7, Record { label: "May", value: 2 }) }
  shown = plot(repeats, Crop { from: 2, to: 5 }, [:crop, :total])
  expect cropped(repeats, shown).map(range => (range.first, range.last)) == [(0, 1), (5, 6)]
  expect buried(repeats, shown).map(range => (range.first, range.last)) == [(3, 4)]
}

test "an honest chart has no ranges" {
  sales = yearly([10, 40, 30])
  honest = chart.original(sales)
  expect cropped(sales, honest).is_empty() and buried(sales, honest).is_empty()
}
