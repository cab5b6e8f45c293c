// The puppet's tricks, in the order that he plays them.
pub table Trick | title: Str {
  crop          | "Cropped dates"
  total         | "Running total"
  flip          | "Upside-down axis"
  shorten       | "Shortened axis"
  stretch       | "Stretched axis"
  inflate       | "Inflated symbols"
}
