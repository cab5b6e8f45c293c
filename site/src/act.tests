import ./helpers { series_from, yearly }
import ./series { Figure }

fn collapsing_act() -> Act {
  var act = Act(yearly([100, 120, 150, 140, 130, 170]))
  act.sell(:collapsing)
  act
}

test "a trick can be pulled off before the others have been played, and stays off" {
  var act = collapsing_act()
  act.play_next()
  act.pull_off(:crop)
  for _ in 0..5 { act.play_next() }
  expect act.worn == [:shorten, :inflate]
  expect act.is_pulled_off(:crop)
}

test "only a trick that was pulled off can be put back, and only once" {
  var act = collapsing_act()
  act.play_next()
  act.pull_off(:crop)
  for trick in [Trick.crop, :crop, :inflate, :flip] { act.put_back(trick) }
  expect act.worn == [:crop]
}

type Step = sell(Pitch) | watch(u8) | play_next | pull_off(Trick) | put_back(Trick)

test "whatever happens, pulling off every trick restores the chart" (
  first: Figure,
  middle: List<Figure>,
  last: Figure,
  steps: List<Step>,
) {
  entered = series_from(first, middle, last)
  var act = Act(entered)
  before = act.chart()
  for step in steps {
    match step {
      :sell(pitch) => act.sell(pitch)
      :watch(row) => if act.rehearsal is some(found) {
        act.begin(copy found.tried[row % found.tried.size].tricks)
      }
      :play_next => act.play_next()
      :pull_off(trick) => act.pull_off(trick)
      :put_back(trick) => act.put_back(trick)
    }

    expect act.gap() >= 0
  }

  for trick in Trick.all { act.pull_off(trick) }
  expect act.chart() == before and act.series == entered
}
