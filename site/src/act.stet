// One performance: the tricks that the puppet means to play, and those that are on the chart now.
import ./chart { Chart, is_honest }
import ./measure
import ./rehearsal { Pitch, Rehearsal, is_no_weaker, rehearse }
import ./series { Series }
import ./tricks { Trick }

// The latest thing to happen, which is what the puppet talks about.
pub type Beat = opening | played(Trick) | pulled(Trick)

// Each trick in the plan starts out waiting. Once it's played, it's worn until it's pulled off.
pub type Act {
  pub readonly series: Series,
  pub readonly rehearsal: Rehearsal? = none,
  pub readonly plan: List<Trick> = [],
  pub readonly waiting: List<Trick> = [],
  pub readonly worn: List<Trick> = [],
  pub readonly beat: Beat = :opening,
}
  claim if @rehearsal is some(found) {
    found.crop.to <= @series.records.size and @series.records[found.crop.from].value != 0
  }

pub fn Act.new(series: Series) -> Act {
  claim result.series == series and result.worn.is_empty()

  Act { series }
}

// The chart that's on the stage.
pub fn Act.chart(self) -> Chart {
  // There's always a chart to show and to measure, however extreme the figures are.
  claim never panics
  claim measure.is_measurable(result)

  // With every trick off, it's exactly the original, and the nose has nothing to measure.
  claim if @worn.is_empty() {
    result == chart.original(@series) and is_honest(result, @series)
  }

  claim if @worn.is_empty() { measure.gap(result, @series) == 0 }

  chart.plot(@series, @rehearsal?.crop else chart.uncropped(@series), @worn)
}

// Goes back to the honest chart, with the strongest tricks for this claim waiting to be played.
pub fn Act.sell(edit self, pitch: Pitch) {
  claim @series == old @series and @worn.is_empty() and @waiting == @plan
  claim @rehearsal == rehearse(@series, pitch)
  claim @rehearsal is some(found)
    and @plan == found.best.tricks
    and every other in found.tried { is_no_weaker(pitch, found.best.seen, other.seen) }

  rehearsed = rehearse(@series, pitch)
  @begin(rehearsed.best.tricks)
  @rehearsal = rehearsed
}

// Goes back to the honest chart, with these tricks waiting to be played.
pub fn Act.begin(edit self, plan: [Trick]) {
  claim @series == old @series and @worn.is_empty()

  @plan = plan
  @waiting = plan
  @worn = []
  @beat = :opening
}

pub fn Act.play_next(edit self) {
  claim @series == old @series
  claim @worn + @waiting == old @worn + old @waiting
  claim @waiting.size == max(old @waiting.size - 1, 0)

  if @waiting.is_empty() { return }
  trick = @waiting.remove(0)
  @worn.push(trick)
  @beat = :played(trick)
}

pub fn Act.pull_off(edit self, trick: Trick) {
  claim @series == old @series
  claim every other: Trick {
    @worn.has(other) == (other != trick and (old @worn).has(other))
  }

  if not @worn.has(trick) { return }
  @worn.retain(other => other != trick)
  @beat = :pulled(trick)
}

pub fn Act.put_back(edit self, trick: Trick) {
  claim @series == old @series

  if not @is_pulled_off(trick) { return }
  @worn.push(trick)
  @beat = :played(trick)
}

pub fn Act.is_pulled_off(self, trick: Trick) -> Bool {
  @plan.has(trick) and not @waiting.has(trick) and not @worn.has(trick)
}
