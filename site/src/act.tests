import ./helpers { Small, SmallFigures, series_from, small_series, yearly }
import ./series { Amount, Figure }

fn collapsing_act() -> Act {
  var act = Act(yearly([100, 120, 150, 140, 130, 170]))
  act.sell(:collapsing)
  act
}

test "a trick can be pulled off before the others have been played, and stays off" {
  var act = collapsing_act()
  act.play_next()
  act.pull_off(:crop)
  for _ in 0..5 { act.play_next() }
  expect act.worn == [:shorten, :inflate]
  expect act.is_pulled_off(:crop)
}

test "only a trick that was pulled off can be put back, and only once" {
  var act = collapsing_act()
  act.play_next()
  act.pull_off(:crop)
  for trick in [Trick.crop, :crop, :inflate, :flip] { act.put_back(trick) }
  expect act.worn == [:crop]
}

type Step =
  | sell(Pitch)
  | watch(u8)
  | play_next
  | pull_off(Trick)
  | put_back(Trick)
  | build
  | crop_to(u8, u8)
  | start_axis_at(Figure)
  | add(Trick)

test "whatever happens, pulling off every trick restores the chart" (
  first: Figure,
  middle: List<Figure>,
  last: Figure,
  steps: List<Step>,
) {
  entered = series_from(first, middle, last)
  var act = Act(entered)
  before = act.chart()
  for step in steps {
    match step {
      :sell(pitch) => act.sell(pitch)
      :watch(row) => if act.rehearsal is some(found) {
        act.watch(copy found.tried[row % found.tried.size].tricks)
      }
      :play_next => act.play_next()
      :pull_off(trick) => act.pull_off(trick)
      :put_back(trick) => act.put_back(trick)
      :build => act.build()
      :crop_to(from, to) => _ = act.crop_to(from, to)
      :start_axis_at(start) => act.start_axis_at(start)
      :add(trick) => act.add(trick)
    }

    expect act.gap() >= 0
  }

  for trick in Trick.all { act.pull_off(trick) }
  expect act.chart() == before and act.series == entered
}

// A plain model of what students have chosen, written from the rules alone.
data Choices { first: Int = 0, last: Int = 0, start: Int = 0, on: Set<Trick> = Set() }

// The height of each mark, in thousandths. Where the axis is upside down, it's the value instead.
fn Choices.heights(self, values: [Int]) -> List<Int> {
  kept = if @on.has(:crop) { values[@first..@last + 1] } else { values }
  marks =
    List.filled_by(kept.size, i => if @on.has(:total) { kept[..i + 1].sum() } else { kept[i] })
  is_awake = (@on.has(:shorten) or @on.has(:stretch)) and marks.all(mark => mark > @start)
  marks.map(mark => if is_awake and not @on.has(:flip) { mark - @start } else { mark })
}

type Place = Int where 0 <= it <= 13

type Move =
  | crop_to(Place, Place)
  | start_at(Small)
  | add(Trick)
  | pull_off(Trick)
  | put_back(Trick)
  | leave(Pitch)

test "whatever the order of their steps, a chart shows just what students have on" (
  numbers: SmallFigures,
  moves: List<Move>,
) {
  figures = small_series(numbers)
  values = figures.records.map(record => record.value.units)
  var act = Act(figures), model = Choices {}, tagged = Set<Trick>()
  act.sell(:soaring)
  act.build()
  for move in moves {
    match move {
      :crop_to(one, other) => {
        (first, last) = (one % values.size, other % values.size)
        kept = last - first + 1
        is_fair = kept >= 3
          and 3 * kept >= values.size
          and kept < values.size
          and figures.records[first].value != 0
        expect (act.crop_to(first, last) is none) == is_fair
        if is_fair {
          model = Choices { ..model, first, last }
          _ = model.on.add(:crop)
        }
      }
      :start_at(start) => {
        act.start_axis_at(Figure(Amount.units(1000 * start)))
        model.start = 1000 * start
        for trick in [Trick.shorten, :stretch] {
          _ = model.on.swap_remove(trick)
          _ = tagged.swap_remove(trick)
        }

        if start != 0 {
          _ = model.on.add(if start > 0 { :shorten } else { :stretch })
        }
      }
      :add(trick) => {
        act.add(trick)
        if trick is :total | :flip | :inflate or tagged.has(trick) { _ = model.on.add(trick) }
      }
      :pull_off(trick) => {
        act.pull_off(trick)
        _ = model.on.swap_remove(trick)
      }
      :put_back(trick) => {
        act.put_back(trick)
        if tagged.has(trick) { _ = model.on.add(trick) }
      }
      :leave(pitch) => {
        act.sell(pitch)
        act.play_next()
        act.build()
      }
    }

    for trick in model.on { _ = tagged.add(trick) }
    expect act.plan == Trick.all.filter(trick => tagged.has(trick))

    shown = act.chart()
    base = if model.on.has(:flip) { 0 } else { shown.axis.base }
    expect shown.marks.map(mark => mark.plotted.units - base) == model.heights(values)
    expect (shown.axis.is_flipped, shown.is_inflated)
      == (model.on.has(:flip), model.on.has(:inflate))
    expect shown == act.lie_on_show().chart(figures)
  }
}

test "students can't build before a claim is picked, or change his chart" {
  var act = Act(yearly([100, 120, 150, 140, 130, 170]))
  act.build()
  expect not act.is_building

  act = collapsing_act()
  before = copy act
  act.start_axis_at(99)
  act.add(:flip)
  _ = act.crop_to(0, 3)
  expect act == before
}
