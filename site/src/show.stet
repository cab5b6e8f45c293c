// The state of the show, and what the audience can do to it.
import tab
import ./act { Act }
import ./lie { CropRefusal, Lie }
import ./rehearsal { Pitch }
import ./samples
import ./series { Figure, Series }
import ./shelf
import ./tricks { Trick }

// The first wait lets an earlier lie melt away. The second leaves time to see each trick and read
// what he says about it.
const wait_before_first_trick = 2s
const wait_between_tricks = 3.5s

pub var current = first_act()
pub var is_paused = false

pub live record_names = @current.series.names()
pub live chart = @current.chart()
pub live gap = @current.gap()
pub live darker_marks = @current.darker_marks()

// A hidden tab draws nothing, so tricks that were played there would all land in one morph.
task perform {
  run while not @current.waiting.is_empty() and not @is_paused and tab.visible
  restart on @current

  loop {
    await sleep(
      if @current.beat == :opening { wait_before_first_trick } else { wait_between_tricks }
    )
    play_next()
  }
}

fn first_act() -> Act { Act(shelf.saved.last() else samples.all[0]) }

pub fn open(series: Series) {
  claim @current.series == series and @current.worn.is_empty()

  if series == @current.series { @current.start_over() } else { @current = Act(series) }
}

pub fn sell(pitch: Pitch) {
  claim @current.series == old @current.series
  claim @current.rehearsal is some(found)
    and found.pitch == pitch
    and @current.waiting == found.best.tricks

  @current.sell(pitch)
  @is_paused = false
}

// Has him perform one of the combinations that he tried.
pub fn watch(plan: [Trick]) {
  claim @current.series == old @current.series

  @current.watch(plan)
  @is_paused = false
}

// Hands the stage to the students.
pub fn build() {
  claim @current.series == old @current.series

  @current.build()
  @is_paused = false
}

// The lie has to suit the figures that are on the stage.
pub fn take_up(linked: Lie) {
  claim @current.series == old @current.series

  @current.take_up(linked)
}

pub fn crop_to(first: Size, last: Size) -> CropRefusal? {
  claim @current.series == old @current.series

  @current.crop_to(first, last)
}

pub fn start_axis_at(start: Figure) {
  claim @current.series == old @current.series

  @current.start_axis_at(start)
}

pub fn add(trick: Trick) {
  claim @current.series == old @current.series

  @current.add(trick)
}

pub fn toggle_pause() {
  claim @current == old @current

  @is_paused = not @is_paused
}

pub fn play_next() {
  claim @current.series == old @current.series

  @current.play_next()
}

pub fn pull_off(trick: Trick) {
  claim @current.series == old @current.series
  claim every other: Trick {
    @current.worn.has(other) == (other != trick and (old @current).worn.has(other))
  }

  @current.pull_off(trick)
}

pub fn put_back(trick: Trick) {
  claim @current.series == old @current.series

  @current.put_back(trick)
}
