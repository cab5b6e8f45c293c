// One performance: the tricks that the puppet or the students mean to play, and those that are on
// the chart now. This file has the chart, and the playing and pulling off that they both share.
// The rest is in act/:
// - his_show.stet starts his show, for a claim or for one combination.
// - building.stet lets students build a lie.
// - readings.stet measures the chart.
// - brief_proofs.stet proves the four rules of SPEC.md, and building_proofs.stet those for a lie.
import ./axis
import ./chart { Chart, Crop, is_honest }
import ./lie { CropRefusal, Lie, crop_refusal }
import ./measure { Effect, Gauge, Tenths }
import ./ranges { buried, covers, cropped, total_length }
import ./rehearsal { Pitch, Rehearsal, Verdict, is_allowed, is_convincing, is_no_weaker, rehearse }
import ./series { Figure, Series }
import ./tricks { Trick, are_same, moves_the_start }

part act/his_show, act/building, act/readings, act/brief_proofs, act/building_proofs

// The latest thing to happen, which is what the puppet talks about.
pub type Beat = opening | played(Trick) | pulled(Trick)

// How the students left their lie, when he took the stage back.
data SetAside { waiting: List<Trick> = [], worn: List<Trick> = [] }

// Each trick in the plan starts out waiting. Once it's played, it's worn until it's pulled off.
// While students build, the plan is their lie's tricks, including those that they've pulled off.
pub type Act {
  pub readonly series: Series,
  pub readonly rehearsal: Rehearsal? = none,
  pub readonly plan: List<Trick> = [],
  pub readonly waiting: List<Trick> = [],
  pub readonly worn: List<Trick> = [],
  pub readonly beat: Beat = :opening,
  pub readonly lie: Lie = Lie {},
  pub readonly is_building: Bool = false,
  set_aside: SetAside = SetAside {},
}
  // Nothing that's done to an act alters its figures, not even by a method that's added later.
  claim every method { @series == old @series }
  // His notebook is always about these figures.
  claim if @rehearsal is some(found) {
    found.crop.to <= @series.records.size and @series.records[found.crop.from].value != 0
  }
  claim if @rehearsal is some(found) { found.is_scored_on(@series) and found.picks_the_strongest() }
  // Only a trick in the plan can reach the chart, so each has a tag.
  claim every trick in @worn { @plan.has(trick) }
  claim every trick in @waiting { @plan.has(trick) }
  // Students build only once there's a claim to sell, and never with a crop that he couldn't use.
  claim @lie.suits(@series)
  claim if @is_building { @rehearsal is not none and @plan == @lie.tricks() }
  claim if not @is_building {
    (every trick in @set_aside.worn { @lie.has(trick) })
      and every trick in @set_aside.waiting { @lie.has(trick) }
  }

pub fn Act.new(series: Series) -> Act {
  claim result.series == series and result.worn.is_empty() and result.lie == Lie {}

  Act { series }
}

// The chart that's on the stage. The two files of proofs say what else is true of it.
pub fn Act.chart(self) -> Chart {
  // There's always a chart to show and to measure, however extreme the figures are.
  claim never panics
  claim measure.is_measurable(result)

  chart.plot(@series, @crop(), @worn, axis_start: @axis_start())
}

fn Act.crop(self) -> Crop {
  (if @is_building { @lie.crop } else { @rehearsal?.crop }) else chart.uncropped(@series)
}

fn Act.axis_start(self) -> Figure? {
  if @is_building { @lie.axis_start } else { none }
}

pub fn Act.play_next(edit self) {
  claim @rehearsal == old @rehearsal and @plan == old @plan
  claim @worn + @waiting == old @worn + old @waiting
  claim @waiting.size == max(old @waiting.size - 1, 0)

  if @waiting.is_empty() { return }
  trick = @waiting.remove(0)
  @worn.push(trick)
  @beat = :played(trick)
}

pub fn Act.pull_off(edit self, trick: Trick) {
  claim @rehearsal == old @rehearsal and @plan == old @plan and @waiting == old @waiting
  claim every other: Trick {
    @worn.has(other) == (other != trick and (old @worn).has(other))
  }

  if not @worn.has(trick) { return }
  @worn.retain(other => other != trick)
  @beat = :pulled(trick)
}

pub fn Act.put_back(edit self, trick: Trick) {
  claim @rehearsal == old @rehearsal and @plan == old @plan and @waiting == old @waiting

  // It puts on just that trick, and only if he has already played it.
  claim every other: Trick {
    was_played = @plan.has(other) and not @waiting.has(other)
    @worn.has(other) == ((old @worn).has(other) or (other == trick and was_played))
  }

  if not @is_pulled_off(trick) { return }
  @worn.push(trick)
  @beat = :played(trick)
}

pub fn Act.is_pulled_off(self, trick: Trick) -> Bool {
  @plan.has(trick) and not @waiting.has(trick) and not @worn.has(trick)
}

// Goes back to the honest chart, with no claim picked. Only the students' lie is kept.
pub fn Act.start_over(edit self) {
  @clear_stage()
  @rehearsal = none
}

// Takes every trick away. If students were building, their lie is set aside for when they return.
fn Act.clear_stage(edit self) {
  if @is_building { @set_aside = SetAside { waiting: @waiting, worn: @worn } }
  @is_building = false
  @plan = []
  @waiting = []
  @worn = []
  @beat = :opening
}
