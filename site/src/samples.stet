// Invented figures to start from. Each has a different true story.
import ./series { Figure, Record, Series }

pub const all: List<Series> = [
  by_year("Library visits", "Visits a week", 2015, [
    400, 418, 431, 455, 472, 458, 441, 425, 452, 476, 490, 500,
  ]),
  by_year("Bicycle thefts", "Thefts reported", 2017, [
    250, 238, 244, 215, 190, 196, 203, 211, 172, 150,
  ]),
  by_year("Exam pass rate", "Percent who passed", 2019, [
    81.2, 82.6, 82.1, 80.9, 79.8, 80.7, 82, 81.5,
  ]),
  by_year("School play profits", "Dollars", 2018, [320, 540, 410, 150, -180, -60, 240, 380, 460]),
]

fn by_year(title: Str, unit: Str, first_year: Int, values: [Figure]) -> Series {
  records = List.filled_by(values.size, i => Record { label: "{first_year + i}", value: values[i] })
  Series { title, unit, records }
}
