// The vertical axis, and the three tricks that tamper with it. Its values are in thousandths, which
// are the units of an Amount.
import ./series { Figure, largest_total }
import ./tricks { Trick, moves_the_start }

// No bar is taller than this, even on a stretched axis.
pub const tallest = 17 * largest_total

// Bars grow from `base`, which is zero on an honest axis. `step` is the distance between ticks.
pub data Axis { low: Int, high: Int, step: Int, base: Int, is_flipped: Bool }

// How tall the bar for a value is. It's negative if the bar hangs below its base.
pub fn Axis.height_of(self, value: Int) -> Int {
  if @is_flipped { @base - value } else { value - @base }
}

pub fn Axis.is_shortened(self) -> Bool { @low > 0 }

// The values to label. The base is always one of them, so a careful reader can spot the trick.
pub fn Axis.ticks(self) -> List<Int> {
  var values: List<Int> = [@base]
  for count in @low.ceil_div(@step)..=@high.floor_div(@step) {
    if 2 * (count * @step - @base).abs() >= @step { values.push(count * @step) }
  }

  values.sorted()
}

// Where an axis starts. He works out a `shortened` or `stretched` start for himself, and students'
// is `given`. Theirs is `resting` if a value is in its way, and the axis is then the usual one.
pub type Start = usual | shortened | stretched | given(Figure) | resting

// Which of those these tricks call for, when the lowest value is `least`.
pub fn start_for(least: Int, tricks: [Trick], given: Figure?) -> Start {
  match given {
    _ if not moves_the_start(tricks) => :usual
    some(start) => if start.units < least { :given(start) } else { :resting }
    none if tricks.has(:shorten) and least > 0 => :shortened
    none => if tricks.has(:stretch) { :stretched } else { :usual }
  }
}

// Makes an axis for values from `least` to `most`. If it's shortened or stretched, students give
// its `start`, and the puppet leaves that to be worked out.
pub fn fit(least: Int, most: Int, tricks: [Trick], start: Figure? = none) -> Axis {
  require -largest_total <= least <= most <= largest_total
  claim never panics
  claim terminates
  claim most - result.base <= tallest and result.base - least <= tallest

  // No trick pushes a value off the axis, or moves the base so far that a bar disappears.
  claim result.low <= least and most <= result.high and result.low < result.high
  claim if result.is_flipped { most < result.base } else { result.base == 0 or result.base < least }
  claim result.low <= result.base <= result.high

  // Only the three tricks on the axis tamper with it.
  claim result.is_flipped == tricks.has(:flip)
  claim result.base == 0 or tricks.has(:flip) or tricks.has(:shorten) or tricks.has(:stretch)

  // His axis is shortened if there's room, and a stretched one is mostly padding.
  claim if start is none { (result.low > 0) == (tricks.has(:shorten) and least > 1) }
  claim if start is none and tricks.has(:stretch) and not tricks.has(:shorten) {
    least - result.low > most - least
  }

  claim if start is none and not result.is_flipped and (result.low > 0 or tricks.has(:stretch)) {
    result.base == result.low
  }

  // Theirs starts exactly where they said, if every value is above that.
  claim if start is some(given)
      and given.units < least
      and (tricks.has(:shorten) or tricks.has(:stretch)) {
    result.low == given.units and (result.is_flipped or result.base == given.units)
  }

  // If it's also the right way up, the tallest bar fills at least half of it. Any other axis
  // reaches up to zero at least.
  claim if start is some(given)
      and given.units < least
      and (tricks.has(:shorten) or tricks.has(:stretch))
      and not result.is_flipped {
    2 * (most - result.base) >= result.high - result.low
  } else {
    result.high >= 0
  }

  is_flipped = tricks.has(:flip)
  match start_for(least, tricks, start) {
    :usual | :resting => {
      bottom = min(least, 0)
      spanning(bottom, max(max(most, 0), bottom + 1), is_flipped)
    }
    :shortened => {
      bottom = just_below(least, most)
      spanning(bottom, most, is_flipped).starting_at(bottom)
    }
    :stretched => {
      rounded = spanning(far_below(least, most), max(most, 0), is_flipped)
      rounded.starting_at(rounded.low)
    }
    :given(bottom) => {
      // Just below negative figures, an upright axis would be nearly empty if it ran up to zero.
      top = if is_flipped { max(most, 0) } else { most }
      spanning(bottom.units, top, is_flipped).starting_at(bottom.units)
    }
  }
}

// An axis with both ends rounded outward, whose bars grow from zero. If it's upside down they grow
// from its high end instead, which is moved out so that the largest value still has a bar.
fn spanning(bottom: Int, top: Int, is_flipped: Bool) -> Axis {
  end = if is_flipped { top + max((top - bottom) / 4, 1) } else { top }
  step = round_step((end - bottom) / 6)
  (low, high) = (round_down(bottom, step), -round_down(-end, step))
  Axis { low, high, step, base: if is_flipped { high } else { 0 }, is_flipped }
}

// The same axis with its low end exactly here. Its bars grow from there, unless it's upside down.
fn Axis.starting_at(self, low: Int) -> Axis {
  Axis { ..self, low, base: if @is_flipped { @base } else { low } }
}

// Where a shortened axis starts: at a round number that leaves a stub of the shortest bar.
fn just_below(least: Int, most: Int) -> Int {
  require 0 < least <= most
  claim 0 <= result < least

  stub = if least == most { least / 2 } else { min((most - least) / 5, least / 2) }
  round_down(least - max(stub, 1), round_step(stub / 3))
}

// Where a stretched axis starts: so far below zero that most of every bar is padding.
fn far_below(least: Int, most: Int) -> Int { -10 * max(max(least.abs(), most.abs()), 1) }

fn round_down(value: Int, step: Int) -> Int {
  require step > 0
  claim value - step < result <= value

  value - value.floor_mod(step)
}

// The first of 1, 2, 5, 10, 20 and so on that's at least `size`.
fn round_step(size: Int) -> Int {
  claim result > 0 and 2 * result <= max(5 * size, 2)

  var power = 1
  while 5 * power < size { power *= 10 }
  if size <= power { power } else if size <= 2 * power { 2 * power } else { 5 * power }
}
