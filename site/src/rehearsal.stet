// Before he performs, the puppet tries combinations of tricks, and picks the strongest.
import json { Json }
import ./chart { Crop }
import ./measure { Gauge, Impression, Tenths }
import ./series { Series }
import ./tricks { Trick }

// The claim that he has been asked to sell, and what it's a claim about.
pub table Pitch | label: Str       | gauge: Gauge {
  soaring       | "Soaring"        | :change
  collapsing    | "Collapsing"     | :change
  steady        | "Holding steady" | :variation
}

pub Pitch is Json

// A chart sells a claim if it seems to rise or fall by half, or to stay within a tenth.
pub fn Pitch.is_sold_by(self, seen: Impression) -> Bool {
  match self {
    :soaring => seen.change >= 500
    :collapsing => seen.change <= -500
    :steady => seen.variation <= 100
  }
}

fn Pitch.strength(self, seen: Impression) -> Tenths {
  match self {
    :soaring => seen.change
    :collapsing => -seen.change
    :steady => -seen.variation
  }
}

pub data Attempt { tricks: List<Trick>, seen: Impression }

// `crop` is the run of records that every attempt with cropped dates keeps.
pub data Rehearsal { pitch: Pitch, crop: Crop, tried: List<Attempt>, best: Attempt }

// Whether the first impression makes the case at least as well as the second.
pub spec fn is_no_weaker(pitch: Pitch, first: Impression, second: Impression) -> Bool {
  match pitch {
    :soaring => first.change >= second.change
    :collapsing => first.change <= second.change
    :steady => first.variation <= second.variation
  }
}

pub spec fn Rehearsal.picks_the_strongest(self) -> Bool {
  @tried.has(@best) and every other in @tried { is_no_weaker(@pitch, @best.seen, other.seen) }
}

// Each attempt is scored on the very chart that its tricks would put on the stage.
pub spec fn Rehearsal.is_scored_on(self, series: Series) -> Bool {
  @crop.to <= series.records.size and every attempt in @tried {
    attempt.seen == measure.impression(chart.plot(series, @crop, attempt.tricks))
  }
}

// The same rule as `is_sold_by`, kept apart so that a slip there can't change the claims too.
pub spec fn is_convincing(pitch: Pitch, seen: Impression) -> Bool {
  whole = 1000
  match pitch {
    :soaring => 2 * seen.change >= whole
    :collapsing => 2 * seen.change <= -whole
    :steady => 10 * seen.variation <= whole
  }
}

pub fn rehearse(series: Series, pitch: Pitch) -> Rehearsal {
  // He comes up with something for any figures that can be entered.
  claim never panics
  claim terminates

  claim result.pitch == pitch and result.crop.to <= series.records.size
  claim result.crop == chart.uncropped(series) or is_allowed(result.crop, series)
  claim result.is_scored_on(series) and result.picks_the_strongest()

  // A tie goes to fewer tricks.
  claim every other in result.tried {
    if is_no_weaker(pitch, other.seen, result.best.seen) {
      result.best.tricks.size <= other.tricks.size
    }
  }

  // He tries the axis upside down if, and only if, nothing that's the right way up is convincing.
  claim (any attempt in result.tried { attempt.tricks.has(:flip) })
    == every attempt in result.tried {
      attempt.tricks.has(:flip) or not is_convincing(pitch, attempt.seen)
    }

  // The honest chart is always in the running, so his pick never makes a worse case than it does.
  claim any attempt in result.tried { attempt.tricks.is_empty() }

  crop = best_crop(series, pitch)
  usual = combinations(crop != chart.uncropped(series))
  var tried = usual.map(played => try_out(series, crop, played))

  // Turning the axis over is the easiest trick to spot, so it's his last resort.
  if not tried.any(attempt => pitch.is_sold_by(attempt.seen)) {
    tried += usual.map(played => try_out(series, crop, flipped(played)))
  }

  Rehearsal { pitch, crop, best: strongest(tried, pitch), tried }
}

// The attempts from the strongest to the weakest.
pub fn Rehearsal.ranked(self) -> List<Attempt> {
  claim is_permutation(result, @tried)
  claim every i in 1..result.size { is_no_weaker(@pitch, result[i - 1].seen, result[i].seen) }

  @tried.sorted_by(attempt => rank(attempt, @pitch))
}

pub type Standing = beats | ties | loses

// How the students' chart does, with its score and that of his pick.
pub data Verdict { is_convincing: Bool, standing: Standing, theirs: Tenths, his: Tenths }

pub fn Rehearsal.judge(self, seen: Impression) -> Verdict {
  (theirs, his) = (@pitch.strength(seen), @pitch.strength(@best.seen))
  Verdict {
    is_convincing: @pitch.is_sold_by(seen),
    standing: if theirs > his { :beats } else if theirs == his { :ties } else { :loses },
    theirs: seen.apparent(@pitch.gauge),
    his: @best.seen.apparent(@pitch.gauge),
  }
}

fn strongest(tried: [Attempt], pitch: Pitch) -> Attempt {
  tried.min_by(attempt => rank(attempt, pitch)) else panic("he always tries the honest chart")
}

// Between equally strong attempts, the one with fewer tricks comes first.
fn rank(attempt: Attempt, pitch: Pitch) -> (Tenths, Int) {
  (-pitch.strength(attempt.seen), attempt.tricks.size)
}

fn try_out(series: Series, crop: Crop, played: [Trick]) -> Attempt {
  require crop.to <= series.records.size and series.records[crop.from].value != 0
  claim never panics

  Attempt { tricks: played, seen: measure.impression(chart.plot(series, crop, played)) }
}

// Every mix of the usual tricks, including none. An axis can't be both shortened and stretched.
fn combinations(can_crop: Bool) -> List<List<Trick>> {
  claim any played in result { played.is_empty() }
  claim every played in result { not played.has(:flip) }

  var found: List<List<Trick>> = [[]]
  for trick in Trick.all {
    if trick == :flip or (trick == :crop and not can_crop) { continue }
    found += found.map(played => played + [trick])
  }

  found.filter(played => not (played.has(:shorten) and played.has(:stretch)))
}

fn flipped(played: [Trick]) -> List<Trick> {
  claim result.has(:flip)

  Trick.all.filter(trick => trick == :flip or played.has(trick))
}

// A crop hides something, keeps at least three records and a third of the series, and doesn't start
// at zero.
pub spec fn is_allowed(crop: Crop, series: Series) -> Bool {
  kept = crop.to - crop.from
  crop.to <= series.records.size
    and 3 <= kept < series.records.size <= 3 * kept
    and series.records[crop.from].value != 0
}

// Finds the run of records that best sells the claim by itself, preferring a longer one in a tie.
// If no crop is allowed, nothing is cropped.
fn best_crop(series: Series, pitch: Pitch) -> Crop {
  claim never panics
  claim result == chart.uncropped(series) or is_allowed(result, series)

  sizes = measure.sizes(chart.original(series))
  best = possible_crops(series).min_by(crop => {
    seen = measure.impression_of_sizes(sizes[crop.from..crop.to])
    (-pitch.strength(seen), crop.from - crop.to)
  })

  best else chart.uncropped(series)
}

fn possible_crops(series: Series) -> List<Crop> {
  claim every crop in result { is_allowed(crop, series) }

  count = series.records.size
  var crops = List<Crop>()
  for kept in max(3, count.ceil_div(3))..count {
    for from in 0..=count - kept {
      // No change can be measured from zero.
      if series.records[from].value.units != 0 { crops.push(Crop { from, to: from + kept }) }
    }
  }

  crops
}
