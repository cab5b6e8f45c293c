expect fit(412, 455, []).ticks() == [0, 100, 200, 300, 400, 500]
expect fit(-25, 40, []).ticks() == [-30, -20, -10, 0, 10, 20, 30, 40]
expect fit(-455, -412, []).high == 0

test "a shortened axis starts just under the shortest bar, and says so" {
  axis = fit(412, 455, [:shorten])
  expect axis.ticks() == [404, 410, 420, 430, 440, 450, 460]
  expect axis.height_of(412) == 8
}

test "there's nothing to shorten if a bar is at or below zero" {
  least = each(0, -3)
  expect fit(least, 455, [:shorten]) == fit(least, 455, [])
}

test "a stretched axis puts every bar on stilts" {
  axis = fit(50, 100, [:stretch])
  expect (axis.height_of(50), axis.height_of(100)) == (1050, 1100)
}

test "an upside-down axis gives the largest value the shortest bar" {
  axis = fit(20, 80, [:flip])
  expect (axis.height_of(20), axis.height_of(80)) == (80, 20)
}

test "any axis has a handful of ticks" (a: i32, b: i32, tricks: List<Trick>) {
  expect 2 <= fit(min(a, b), max(a, b), tricks).ticks().size <= 12
}
