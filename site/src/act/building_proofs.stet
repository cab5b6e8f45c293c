// The rules for the lies that students build, proved of the chart that's on the stage. Nothing here
// is part of the page, and each plain function is only for the lemma above it.
part of act

// It depends on nothing but the figures, the tricks that are on and their settings.
pub proof fn their_chart_is_that_of_the_lie_on_show(act: Act) {
  require act.is_building
  claim act.chart() == act.lie_on_show().chart(act.series)

  spec on_show = act.lie_on_show()
  spec crop = on_show.crop else chart.uncropped(act.series)
  chart.an_unused_setting_makes_no_difference(
    act.series,
    act.worn,
    act.crop(),
    crop,
    act.axis_start(),
    on_show.axis_start,
  )
  chart.the_order_of_tricks_makes_no_difference(
    act.series,
    crop,
    act.worn,
    on_show.tricks(),
    on_show.axis_start,
  )
}

pub proof fn their_crop_is_within_his_limits_and_hides_the_rest(act: Act) {
  require act.is_building and act.worn.has(:crop)

  spec listed = cropped(act.series, act.chart())
  claim act.lie.crop is some(crop)
    and is_allowed(crop, act.series)
    and every i in 0..act.series.records.size {
      covers(listed, i) == (i < crop.from or i >= crop.to)
    }
}

pub proof fn their_axis_starts_where_they_said_or_else_rests(act: Act) {
  require act.is_building and (act.worn.has(:shorten) or act.worn.has(:stretch))

  spec shown = act.chart()
  claim if every mark in shown.marks { mark.plotted > act.lie.axis_start } {
    shown.axis.low == act.lie.axis_start.units
      and (shown.axis.is_flipped or shown.axis.base == shown.axis.low)
  } else {
    shown == act.chart_with_usual_start()
  }

  chart.a_resting_axis_makes_no_difference(act.series, act.crop(), act.worn, act.lie.axis_start)
}

// Wherever they start the axis, the tallest bar fills at least half of it.
pub proof fn their_upright_chart_never_looks_empty(act: Act) {
  require act.is_building and moves_the_start(act.worn) and not act.worn.has(:flip)

  spec shown = act.chart()
  claim if every mark in shown.marks { mark.plotted > act.lie.axis_start } {
    any mark in shown.marks {
      2 * (mark.plotted.units - shown.axis.base) >= shown.axis.high - shown.axis.low
    }
  }
}

// A link holds the figures and the lie on show. Whatever was on the stage that it's opened on, once
// its tricks have been played the chart is the one that was linked.
pub proof fn a_link_ends_on_the_very_same_chart(author: Act, rival: Act) {
  require author.is_building and rival.series == author.series and rival.rehearsal is not none
  claim author.lie_on_show().suits(rival.series)
  claim if played_out(rival, author.lie_on_show()) returns done { done.chart() == author.chart() }

  // Both charts are that of the same lie.
  their_chart_is_that_of_the_lie_on_show(author)
  if played_out(rival, author.lie_on_show()) returns done {
    their_chart_is_that_of_the_lie_on_show(done)
  }
}

fn played_out(act: Act, linked: Lie) -> Act {
  require linked.suits(act.series) and act.rehearsal is not none
  claim result.series == act.series and result.is_building and result.lie_on_show() == linked

  var next = act
  next.take_up(linked)
  opened = copy next
  for count in 0..opened.waiting.size {
    invariant next.worn + next.waiting == opened.waiting
      and next.waiting.size == opened.waiting.size - count

    next.play_next()
  }

  next
}

// Picking any claim and then watching any combination doesn't disturb their lie.
pub proof fn their_lie_comes_back_as_they_left_it(act: Act, pitch: Pitch, plan: [Trick]) {
  require act.is_building
  claim if left_and_resumed(act, pitch, plan) returns back {
    back.is_building
      and back.lie == act.lie
      and back.worn == act.worn
      and back.waiting == act.waiting
  }
}

fn left_and_resumed(act: Act, pitch: Pitch, plan: [Trick]) -> Act {
  var next = act
  next.sell(pitch)
  next.play_next()
  next.watch(plan)
  next.play_next()
  next.build()
  next
}
