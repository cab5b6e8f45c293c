// How far the puppet's nose grows for a gap.
import ./measure { Tenths }

pub const longest = 720

// Gaps run from a few points to millions, and the nose has to stay on the stage. So it's the sum of
// two curves that level off, one at a few hundred points and the other at tens of thousands.
pub fn growth(gap: Tenths) -> Int {
  require gap >= 0
  claim never panics
  claim 0 <= result <= longest
  claim (result == 0) == (gap == 0)

  Int(level_off(gap, 450, 800) + level_off(gap, 270, 40_000))
}

// Rises from zero toward `limit`, and is halfway there when the gap is `halfway`.
fn level_off(gap: Tenths, limit: i128, halfway: Tenths) -> i128 {
  limit - limit * halfway / (gap + halfway)
}

pub proof fn a_wider_gap_never_gives_a_shorter_nose(narrow: Tenths, wide: Tenths) {
  require 0 <= narrow <= wide
  claim growth(narrow) <= growth(wide)
}

// That alone would let the nose stand still. As far as the ruler is marked, it can be seen to move.
pub proof fn twice_the_gap_gives_a_longer_nose(narrow: Tenths, wide: Tenths) {
  require 10 <= narrow <= 100_000 and 2 * narrow <= wide
  claim growth(narrow) < growth(wide)
}

expect growth(800) == 225 + 6
