// Which of six evenly spaced marks get a label.
fn labeled(text: Text, width: F64) -> List<Int> {
  area = Area { left: 0.0, top: 0.0, width, height: 100.0 }
  shapes = List.filled_by(6, i => Shape {
    center: (F64(i) + 0.5) / 6.0,
    width: 0.1,
    tip: 1.0,
    presence: 1.0,
  })

  area.place(List.filled(6, text), shapes).map(label => label.index)
}

expect labeled("2026", 600.0) == [0, 1, 2, 3, 4, 5]
expect labeled("2026", 150.0) == [0, 2, 5]
expect labeled("September 2026", 330.0) == [0, 5]

expect clipped("September 2026") == "September 2026"
expect clipped("25 décembre 2026") == "25 déce…e 2026"
