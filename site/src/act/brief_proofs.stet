// The four rules of SPEC.md, in its order, proved of the chart that's on the stage. Nothing here is
// part of the page, and each plain function is only for the lemma above it.
part of act

// Rule 1: he never alters an entered value. A claim on Act says that its figures never change.

pub proof fn each_mark_is_its_own_figure_or_the_exact_running_total(act: Act) {
  spec shown = act.chart()
  claim every i, mark in shown.marks { act.series.records.get(shown.start + i) == mark.record }
  claim every i, mark in shown.marks {
    carried = if act.worn.has(:total) and i > 0 { shown.marks[i - 1].plotted.units } else { 0 }
    mark.plotted.units == carried + mark.record.value.units
  }
}

// Rule 2: removing every trick restores the original chart exactly.

pub proof fn with_every_trick_off_the_chart_is_the_original(act: Act) {
  spec shown = act.chart()
  claim if act.worn.is_empty() {
    shown == chart.original(act.series) and is_honest(shown, act.series)
  }
}

// That's so even while others are on.
pub proof fn a_trick_leaves_the_chart_once_it_is_pulled_off(act: Act) {
  spec shown = act.chart()
  spec worn = act.worn
  claim shown.is_inflated == worn.has(:inflate) and shown.axis.is_flipped == worn.has(:flip)
  claim shown.axis.base == 0 or worn.has(:flip) or worn.has(:shorten) or worn.has(:stretch)
}

pub proof fn putting_a_trick_back_undoes_pulling_it_off(act: Act, trick: Trick) {
  require act.worn.has(trick) and not act.waiting.has(trick)
  claim pulled_and_put_back(act, trick).chart() == act.chart()

  chart.the_order_of_tricks_makes_no_difference(
    act.series,
    act.crop(),
    pulled_and_put_back(act, trick).worn,
    act.worn,
    act.axis_start(),
  )
}

spec fn pulled_and_put_back(act: Act, trick: Trick) -> Act {
  var next = act
  next.pull_off(trick)
  next.put_back(trick)
  next
}

// Rule 3: he picks the strongest of the combinations he tried. rehearsal.stet proves the picking.

// With all of a combination's tricks on, in whatever order, it's the very chart that he scored.
pub proof fn he_shows_the_chart_that_he_scored(act: Act) {
  spec shown = act.chart()
  claim if not act.is_building and act.rehearsal is some(found) {
    every attempt in found.tried {
      if are_same(act.worn, attempt.tricks) {
        shown == chart.plot(act.series, found.crop, attempt.tricks)
          and measure.impression(shown) == attempt.seen
      }
    }
  }

  if not act.is_building and act.rehearsal is some(found) {
    prove every attempt in found.tried {
      if are_same(act.worn, attempt.tricks) {
        chart.plot(act.series, found.crop, act.worn)
          == chart.plot(act.series, found.crop, attempt.tricks)
      }
    } by {
      chart.the_order_of_tricks_makes_no_difference(
        act.series, found.crop, act.worn, attempt.tricks, none,
      )
    }
  }
}

// Whatever was on the stage before, picking a claim and letting him finish leaves the chart that he
// scored as the strongest.
pub proof fn he_ends_on_his_strongest_chart(act: Act, pitch: Pitch) {
  spec found = rehearse(act.series, pitch)
  claim if performed(act, pitch) returns done and measure.impression(done.chart()) returns seen {
    done.chart() == chart.plot(act.series, found.crop, found.best.tricks)
      and seen == found.best.seen
      and every other in found.tried { is_no_weaker(pitch, seen, other.seen) }
  }
}

fn performed(act: Act, pitch: Pitch) -> Act {
  spec found = rehearse(act.series, pitch)
  claim result.series == act.series and result.rehearsal == found
  claim result.worn == found.best.tricks and result.waiting.is_empty() and not result.is_building

  var next = act
  next.sell(pitch)
  sold = copy next
  for count in 0..sold.plan.size {
    invariant next.worn + next.waiting == sold.plan and next.waiting.size == sold.plan.size - count

    next.play_next()
  }

  next
}

// Rule 4: any trick that hides data lists precisely which records it hid. ranges.stet proves more
// of what's in each list.

pub proof fn each_record_is_drawn_or_listed_as_hidden(act: Act) {
  spec shown = act.chart()
  spec listed = cropped(act.series, shown)
  claim shown.marks.size + total_length(listed) == act.series.records.size
  claim every i in 0..act.series.records.size {
    covers(listed, i) == (i < shown.start or i >= shown.start + shown.marks.size)
  }

  // A list is empty unless its trick is on.
  claim act.worn.has(:crop) or listed.is_empty()
  claim act.worn.has(:total) or buried(act.series, shown).is_empty()

  ranges.a_crop_lists_exactly_what_it_leaves_out(act.series, act.crop(), act.worn, act.axis_start())
  ranges.a_running_total_lists_exactly_what_it_buries(
    act.series,
    act.crop(),
    act.worn,
    act.axis_start(),
  )
}

// Whoever is lying, no mark falls off the axis, or loses all of its height unless it plots a zero.
pub proof fn no_axis_hides_a_mark(act: Act) {
  spec shown = act.chart()
  claim every mark in shown.marks {
    shown.axis.low <= mark.plotted.units <= shown.axis.high
      and (mark.plotted == 0 or mark.plotted.units != shown.axis.base)
  }
}
