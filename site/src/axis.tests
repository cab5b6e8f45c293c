expect fit(412, 455, []).ticks() == [0, 100, 200, 300, 400, 500]
expect fit(-25, 40, []).ticks() == [-30, -20, -10, 0, 10, 20, 30, 40]
expect fit(-455, -412, []).high == 0

test "a shortened axis starts just under the shortest bar, and says so" {
  axis = fit(412, 455, [:shorten])
  expect axis.ticks() == [404, 410, 420, 430, 440, 450, 460]
  expect axis.height_of(412) == 8
}

test "there's nothing to shorten if a bar is at or below zero" {
  least = each(0, -3)
  expect fit(least, 455, [:shorten]) == fit(least, 455, [])
}

test "a stretched axis puts every bar on stilts" {
  axis = fit(50, 100, [:stretch])
  expect (axis.height_of(50), axis.height_of(100)) == (1050, 1100)
}

test "an upside-down axis gives the largest value the shortest bar" {
  axis = fit(20, 80, [:flip])
  expect (axis.height_of(20), axis.height_of(80)) == (80, 20)
}

test "a start that's given is used exactly, and is labeled" {
  expect fit(425_000, 472_000, [:shorten], start: 419.999).ticks()
    == [419_999, 430_000, 440_000, 450_000, 460_000, 470_000, 480_000]
  axis = fit(-5000, -3000, [:stretch], start: -6.001)
  expect (axis.height_of(-5000), axis.height_of(-3000), axis.high) == (1001, 3001, -3000)
}

test "a start rests unless every value is above it" {
  others: List<Trick> = if each(false, true) { [:flip] } else { [] }
  expect fit(425, 472, others + [:shorten], start: 0.425) == fit(425, 472, others)
  expect fit(-180, 540, others + [:stretch], start: -0.1) == fit(-180, 540, others)
  expect fit(425, 472, others + [:shorten], start: 0.424).low == 424
}

test "given the start that he would choose, the other end is his too" (
  a: u32,
  b: u32,
  is_flipped: Bool,
) {
  (least, most) = (Int(min(a, b)) + 2, Int(max(a, b)) + 2)
  tricks: List<Trick> = if is_flipped { [:flip, :shorten] } else { [:shorten] }
  his = fit(least, most, tricks)
  expect fit(least, most, tricks, start: Figure(series.Amount.units(his.low))) == his
}

test "any axis has a handful of ticks" (a: i32, b: i32, tricks: List<Trick>, start: Figure?) {
  expect 2 <= fit(min(a, b), max(a, b), tricks, start: start).ticks().size <= 12
}
