// How students build a lie of their own, and what their tags need to know about it.
part of act

// Stops his show, and brings back the students' lie as they left it.
pub fn Act.build(edit self) {
  claim @rehearsal == old @rehearsal and @lie == old @lie
  claim @is_building == (@rehearsal is not none)

  if @is_building or @rehearsal is none { return }
  @is_building = true
  @plan = @lie.tricks()
  @waiting = @set_aside.waiting
  @worn = @set_aside.worn
  @beat = :opening
}

// Replaces the students' lie with one from a link, whose tricks are all waiting to be played.
pub fn Act.take_up(edit self, linked: Lie) {
  require linked.suits(@series)
  claim @rehearsal == old @rehearsal and @lie == linked and @worn.is_empty()
  claim if @rehearsal is not none { @is_building and @waiting == linked.tricks() }

  @clear_stage()
  @lie = linked
  @set_aside = SetAside { waiting: linked.tricks() }
  @build()
}

// Crops their chart to the records from position `first` to position `last`, or else says why not.
pub fn Act.crop_to(edit self, first: Size, last: Size) -> CropRefusal? {
  claim @rehearsal == old @rehearsal and result == crop_refusal(@series, first, last)
  claim if result is not none { identical(self, old self) }
  claim if result is none and @is_building {
    @lie_on_show() == Lie { ..old @lie_on_show(), crop: Crop { from: first, to: last + 1 } }
  }

  if crop_refusal(@series, first, last) is some(refusal) { return refusal }
  @change(Lie { ..@lie, crop: Crop { from: first, to: last + 1 } }, :crop)
  none
}

pub fn Act.start_axis_at(edit self, start: Figure) {
  claim @rehearsal == old @rehearsal
  claim if @is_building {
    @lie_on_show() == Lie { ..old @lie_on_show(), axis_start: start }
  }

  moved = Lie { ..@lie, axis_start: start }
  @change(moved, moved.axis_trick())
}

pub fn Act.add(edit self, trick: Trick) {
  claim @rehearsal == old @rehearsal
  claim if @is_building and trick is :total | :flip | :inflate {
    every other: Trick {
      @worn.has(other) == (other == trick or (old @worn).has(other))
    }
  }

  claim @lie.crop == old @lie.crop and @lie.axis_start == old @lie.axis_start

  @change(@lie.plus(trick), trick)
}

// Puts `trick` on with its new setting, and takes off any trick that the lie no longer has.
fn Act.change(edit self, changed: Lie, trick: Trick) {
  require changed.suits(@series)

  if not @is_building { return }
  @lie = changed
  @plan = changed.tricks()
  @waiting.retain(other => other != trick and changed.has(other))
  @worn.retain(other => other != trick and changed.has(other))
  if changed.has(trick) { @worn.push(trick) }
  @beat = if changed.has(trick) { :played(trick) } else { :pulled(trick) }
}

// The students' tricks that are on, resting or not, and their settings.
pub fn Act.lie_on_show(self) -> Lie { @lie.only(@worn) }

// If the students' axis is resting, the lowest mark is in its way. This is its index in the chart.
pub fn Act.mark_in_the_way(self) -> Int? {
  spec is_moved = @is_building and (@worn.has(:shorten) or @worn.has(:stretch))
  claim (result is not none)
    == (is_moved and any mark in @chart().marks { mark.plotted <= @lie.axis_start })
  claim if result is some(index) {
    @chart().marks.get(index) is some(mark) and mark.plotted <= @lie.axis_start
  }

  start = try @axis_start()
  values = @chart().marks.map(mark => mark.plotted.units)
  lowest = values.min() else panic("a chart has a mark")
  if axis.start_for(lowest, @worn, start) == :resting { values.find(lowest) } else { none }
}

// What a shortened or stretched axis does to the chart, with the other tricks as they are.
pub fn Act.axis_effect(self) -> Effect {
  measure.effect(measure.impression(@chart_with_usual_start()), measure.impression(@chart()))
}

fn Act.chart_with_usual_start(self) -> Chart {
  chart.plot(@series, @crop(), @worn.filter(trick => trick != :shorten and trick != :stretch))
}
