// Measures the chart on the stage: the readings, the nose, the verdict and the darker marks.
part of act

pub fn Act.gauge(self) -> Gauge {
  claim (result == :variation) == (@rehearsal is some(found) and found.pitch == :steady)

  @rehearsal?.pitch.gauge else :change
}

// The two readings beside his nose.
pub fn Act.real(self) -> Tenths { measure.real(@series, @gauge()) }

pub fn Act.apparent(self) -> Tenths { measure.impression(@chart()).apparent(@gauge()) }

// What his nose shows.
pub fn Act.gap(self) -> Tenths {
  claim never panics
  claim result == max(@apparent(), @real()) - min(@apparent(), @real())
  claim if @worn.is_empty() { result == 0 }

  // Whichever claim he's selling, it's zero just when his chart makes neither a better case for
  // that claim than the honest chart does, nor a worse one.
  claim if @rehearsal is some(found) {
    seen = measure.impression(@chart())
    honest = measure.impression(chart.original(@series))
    (result == 0)
      == (is_no_weaker(found.pitch, honest, seen) and is_no_weaker(found.pitch, seen, honest))
  }

  proof measure.an_honest_chart_gives_the_real_readings(chart.original(@series), @series)
  measure.gap(@chart(), @series, @gauge())
}

// There's a verdict only while students build.
pub fn Act.verdict(self) -> Verdict? {
  claim never panics
  claim (result is not none) == @is_building

  // Its scores are the apparent reading and the top one in his notebook, and they alone decide it.
  claim if result is some(verdict) and @rehearsal is some(found) {
    (theirs, his) = (verdict.theirs, verdict.his)
    theirs == @apparent()
      and his == found.ranked()[0].seen.apparent(@gauge())
      and (verdict.standing == :ties) == (theirs == his)
      and (verdict.standing == :beats)
        == (if found.pitch == :soaring { theirs > his } else { theirs < his })
      and verdict.is_convincing == is_convincing(found.pitch, measure.impression(@chart()))
  }

  // They're never told that they've beaten him if anything that he tried was as good.
  claim if result is some(verdict) and verdict.standing == :beats and @rehearsal is some(found) {
    every attempt in found.tried {
      not is_no_weaker(found.pitch, attempt.seen, measure.impression(@chart()))
    }
  }

  if not @is_building { return none }
  @rehearsal.map(found => found.judge(measure.impression(@chart())))
}

// The marks that are drawn darker, as indexes into the chart's marks.
pub fn Act.darker_marks(self) -> (Int, Int) {
  claim never panics

  // With every trick off, they're those of the original chart, whatever the claim.
  claim if @worn.is_empty() { result == (0, @series.records.size - 1) }
  claim if @gauge() == :change { result == (0, @chart().marks.size - 1) }
  claim if @gauge() == :variation and not @worn.is_empty() {
    measure.are_earliest_extremes(@chart(), result.0, result.1)
  }

  measure.compared_marks(@chart(), if @worn.is_empty() { :change } else { @gauge() })
}
