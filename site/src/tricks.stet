// The puppet's tricks, in the order that he plays them.
pub table Trick | title: Str {
  crop          | "Cropped dates"
  total         | "Running total"
  flip          | "Upside-down axis"
  shorten       | "Shortened axis"
  stretch       | "Stretched axis"
  inflate       | "Inflated symbols"
}

pub fn moves_the_start(tricks: [Trick]) -> Bool { tricks.has(:shorten) or tricks.has(:stretch) }

// Whether two lists have the same tricks, in any order.
pub spec fn are_same(first: [Trick], second: [Trick]) -> Bool {
  every trick: Trick { first.has(trick) == second.has(trick) }
}
