// One performance: the tricks that the puppet or the students mean to play, and those that are on
// the chart now.
import ./axis
import ./chart { Chart, Crop, is_honest }
import ./lie { CropRefusal, Lie, crop_refusal }
import ./measure { Effect, Gauge, Tenths }
import ./ranges { buried, covers, cropped, total_length }
import ./rehearsal { Pitch, Rehearsal, Verdict, is_allowed, is_convincing, is_no_weaker, rehearse }
import ./series { Figure, Series }
import ./tricks { Trick, are_same, moves_the_start }

part act/brief_proofs, act/building_proofs

// The latest thing to happen, which is what the puppet talks about.
pub type Beat = opening | played(Trick) | pulled(Trick)

// How the students left their lie, when he took the stage back.
data SetAside { waiting: List<Trick> = [], worn: List<Trick> = [] }

// Each trick in the plan starts out waiting. Once it's played, it's worn until it's pulled off.
// While students build, the plan is their lie's tricks, including those that they've pulled off.
pub type Act {
  pub readonly series: Series,
  pub readonly rehearsal: Rehearsal? = none,
  pub readonly plan: List<Trick> = [],
  pub readonly waiting: List<Trick> = [],
  pub readonly worn: List<Trick> = [],
  pub readonly beat: Beat = :opening,
  pub readonly lie: Lie = Lie {},
  pub readonly is_building: Bool = false,
  set_aside: SetAside = SetAside {},
}
  // Nothing that's done to an act alters its figures, not even by a method that's added later.
  claim every method { @series == old @series }
  // His notebook is always about these figures.
  claim if @rehearsal is some(found) {
    found.crop.to <= @series.records.size and @series.records[found.crop.from].value != 0
  }
  claim if @rehearsal is some(found) { found.is_scored_on(@series) and found.picks_the_strongest() }
  // Only a trick in the plan can reach the chart, so each has a tag.
  claim every trick in @worn { @plan.has(trick) }
  claim every trick in @waiting { @plan.has(trick) }
  // Students build only once there's a claim to sell, and never with a crop that he couldn't use.
  claim @lie.suits(@series)
  claim if @is_building { @rehearsal is not none and @plan == @lie.tricks() }
  claim if not @is_building {
    (every trick in @set_aside.worn { @lie.has(trick) })
      and every trick in @set_aside.waiting { @lie.has(trick) }
  }

pub fn Act.new(series: Series) -> Act {
  claim result.series == series and result.worn.is_empty() and result.lie == Lie {}

  Act { series }
}

// The chart that's on the stage. The two files of proofs say what else is true of it.
pub fn Act.chart(self) -> Chart {
  // There's always a chart to show and to measure, however extreme the figures are.
  claim never panics
  claim measure.is_measurable(result)

  chart.plot(@series, @crop(), @worn, axis_start: @axis_start())
}

fn Act.crop(self) -> Crop {
  (if @is_building { @lie.crop } else { @rehearsal?.crop }) else chart.uncropped(@series)
}

fn Act.axis_start(self) -> Figure? {
  if @is_building { @lie.axis_start } else { none }
}

// The students' tricks that are on, resting or not, and their settings.
pub fn Act.lie_on_show(self) -> Lie { @lie.only(@worn) }

// If the students' axis is resting, the lowest mark is in its way. This is its index in the chart.
pub fn Act.mark_in_the_way(self) -> Int? {
  spec is_moved = @is_building and (@worn.has(:shorten) or @worn.has(:stretch))
  claim (result is not none)
    == (is_moved and any mark in @chart().marks { mark.plotted <= @lie.axis_start })
  claim if result is some(index) {
    @chart().marks.get(index) is some(mark) and mark.plotted <= @lie.axis_start
  }

  start = try @axis_start()
  values = @chart().marks.map(mark => mark.plotted.units)
  lowest = values.min() else panic("a chart has a mark")
  if axis.start_for(lowest, @worn, start) == :resting { values.find(lowest) } else { none }
}

// What a shortened or stretched axis does to the chart, with the other tricks as they are.
pub fn Act.axis_effect(self) -> Effect {
  measure.effect(measure.impression(@chart_with_usual_start()), measure.impression(@chart()))
}

fn Act.chart_with_usual_start(self) -> Chart {
  chart.plot(@series, @crop(), @worn.filter(trick => trick != :shorten and trick != :stretch))
}

pub fn Act.gauge(self) -> Gauge {
  claim (result == :variation) == (@rehearsal is some(found) and found.pitch == :steady)

  @rehearsal?.pitch.gauge else :change
}

// The two readings beside his nose.
pub fn Act.real(self) -> Tenths { measure.real(@series, @gauge()) }

pub fn Act.apparent(self) -> Tenths { measure.impression(@chart()).apparent(@gauge()) }

// What his nose shows.
pub fn Act.gap(self) -> Tenths {
  claim never panics
  claim result == max(@apparent(), @real()) - min(@apparent(), @real())
  claim if @worn.is_empty() { result == 0 }

  // Whichever claim he's selling, it's zero just when his chart makes neither a better case for
  // that claim than the honest chart does, nor a worse one.
  claim if @rehearsal is some(found) {
    seen = measure.impression(@chart())
    honest = measure.impression(chart.original(@series))
    (result == 0)
      == (is_no_weaker(found.pitch, honest, seen) and is_no_weaker(found.pitch, seen, honest))
  }

  proof measure.an_honest_chart_gives_the_real_readings(chart.original(@series), @series)
  measure.gap(@chart(), @series, @gauge())
}

// There's a verdict only while students build.
pub fn Act.verdict(self) -> Verdict? {
  claim never panics
  claim (result is not none) == @is_building

  // Its scores are the apparent reading and the top one in his notebook, and they alone decide it.
  claim if result is some(verdict) and @rehearsal is some(found) {
    (theirs, his) = (verdict.theirs, verdict.his)
    theirs == @apparent()
      and his == found.ranked()[0].seen.apparent(@gauge())
      and (verdict.standing == :ties) == (theirs == his)
      and (verdict.standing == :beats)
        == (if found.pitch == :soaring { theirs > his } else { theirs < his })
      and verdict.is_convincing == is_convincing(found.pitch, measure.impression(@chart()))
  }

  // They're never told that they've beaten him if anything that he tried was as good.
  claim if result is some(verdict) and verdict.standing == :beats and @rehearsal is some(found) {
    every attempt in found.tried {
      not is_no_weaker(found.pitch, attempt.seen, measure.impression(@chart()))
    }
  }

  if not @is_building { return none }
  @rehearsal.map(found => found.judge(measure.impression(@chart())))
}

// The marks that are drawn darker, as indexes into the chart's marks.
pub fn Act.darker_marks(self) -> (Int, Int) {
  claim never panics

  // With every trick off, they're those of the original chart, whatever the claim.
  claim if @worn.is_empty() { result == (0, @series.records.size - 1) }
  claim if @gauge() == :change { result == (0, @chart().marks.size - 1) }
  claim if @gauge() == :variation and not @worn.is_empty() {
    measure.are_earliest_extremes(@chart(), result.0, result.1)
  }

  measure.compared_marks(@chart(), if @worn.is_empty() { :change } else { @gauge() })
}

// Goes back to the honest chart, with the strongest tricks for this claim waiting to be played.
pub fn Act.sell(edit self, pitch: Pitch) {
  claim @worn.is_empty() and @waiting == @plan and not @is_building
  claim @rehearsal == rehearse(@series, pitch)
  claim @rehearsal is some(found)
    and @plan == found.best.tricks
    and every other in found.tried { is_no_weaker(pitch, found.best.seen, other.seen) }

  rehearsed = rehearse(@series, pitch)
  @watch(rehearsed.best.tricks)
  @rehearsal = rehearsed
}

// Goes back to the honest chart, with these tricks waiting to be played.
pub fn Act.watch(edit self, plan: [Trick]) {
  claim @worn.is_empty() and @plan == plan and @waiting == plan and not @is_building
  claim @rehearsal == old @rehearsal and @lie == old @lie

  @clear_stage()
  @plan = plan
  @waiting = plan
}

// Takes every trick away. If students were building, their lie is set aside for when they return.
fn Act.clear_stage(edit self) {
  if @is_building { @set_aside = SetAside { waiting: @waiting, worn: @worn } }
  @is_building = false
  @plan = []
  @waiting = []
  @worn = []
  @beat = :opening
}

// Goes back to the honest chart, with no claim picked. Only the students' lie is kept.
pub fn Act.start_over(edit self) {
  @clear_stage()
  @rehearsal = none
}

// Stops his show, and brings back the students' lie as they left it.
pub fn Act.build(edit self) {
  claim @rehearsal == old @rehearsal and @lie == old @lie
  claim @is_building == (@rehearsal is not none)

  if @is_building or @rehearsal is none { return }
  @is_building = true
  @plan = @lie.tricks()
  @waiting = @set_aside.waiting
  @worn = @set_aside.worn
  @beat = :opening
}

// Replaces the students' lie with one from a link, whose tricks are all waiting to be played.
pub fn Act.take_up(edit self, linked: Lie) {
  require linked.suits(@series)
  claim @rehearsal == old @rehearsal and @lie == linked and @worn.is_empty()
  claim if @rehearsal is not none { @is_building and @waiting == linked.tricks() }

  @clear_stage()
  @lie = linked
  @set_aside = SetAside { waiting: linked.tricks() }
  @build()
}

// Crops their chart to the records from position `first` to position `last`, or else says why not.
pub fn Act.crop_to(edit self, first: Size, last: Size) -> CropRefusal? {
  claim @rehearsal == old @rehearsal and result == crop_refusal(@series, first, last)
  claim if result is not none { identical(self, old self) }
  claim if result is none and @is_building {
    @lie_on_show() == Lie { ..old @lie_on_show(), crop: Crop { from: first, to: last + 1 } }
  }

  if crop_refusal(@series, first, last) is some(refusal) { return refusal }
  @change(Lie { ..@lie, crop: Crop { from: first, to: last + 1 } }, :crop)
  none
}

pub fn Act.start_axis_at(edit self, start: Figure) {
  claim @rehearsal == old @rehearsal
  claim if @is_building {
    @lie_on_show() == Lie { ..old @lie_on_show(), axis_start: start }
  }

  moved = Lie { ..@lie, axis_start: start }
  @change(moved, moved.axis_trick())
}

pub fn Act.add(edit self, trick: Trick) {
  claim @rehearsal == old @rehearsal
  claim if @is_building and trick is :total | :flip | :inflate {
    every other: Trick {
      @worn.has(other) == (other == trick or (old @worn).has(other))
    }
  }

  claim @lie.crop == old @lie.crop and @lie.axis_start == old @lie.axis_start

  @change(@lie.plus(trick), trick)
}

// Puts `trick` on with its new setting, and takes off any trick that the lie no longer has.
fn Act.change(edit self, changed: Lie, trick: Trick) {
  require changed.suits(@series)

  if not @is_building { return }
  @lie = changed
  @plan = changed.tricks()
  @waiting.retain(other => other != trick and changed.has(other))
  @worn.retain(other => other != trick and changed.has(other))
  if changed.has(trick) { @worn.push(trick) }
  @beat = if changed.has(trick) { :played(trick) } else { :pulled(trick) }
}

pub fn Act.play_next(edit self) {
  claim @rehearsal == old @rehearsal and @plan == old @plan
  claim @worn + @waiting == old @worn + old @waiting
  claim @waiting.size == max(old @waiting.size - 1, 0)

  if @waiting.is_empty() { return }
  trick = @waiting.remove(0)
  @worn.push(trick)
  @beat = :played(trick)
}

pub fn Act.pull_off(edit self, trick: Trick) {
  claim @rehearsal == old @rehearsal and @plan == old @plan and @waiting == old @waiting
  claim every other: Trick {
    @worn.has(other) == (other != trick and (old @worn).has(other))
  }

  if not @worn.has(trick) { return }
  @worn.retain(other => other != trick)
  @beat = :pulled(trick)
}

pub fn Act.put_back(edit self, trick: Trick) {
  claim @rehearsal == old @rehearsal and @plan == old @plan and @waiting == old @waiting

  // It puts on just that trick, and only if he has already played it.
  claim every other: Trick {
    was_played = @plan.has(other) and not @waiting.has(other)
    @worn.has(other) == ((old @worn).has(other) or (other == trick and was_played))
  }

  if not @is_pulled_off(trick) { return }
  @worn.push(trick)
  @beat = :played(trick)
}

pub fn Act.is_pulled_off(self, trick: Trick) -> Bool {
  @plan.has(trick) and not @waiting.has(trick) and not @worn.has(trick)
}
