// Characters that make no difference to how a name reads.

// A browser draws any run of these as one gap, and draws nothing for the marks.
pub const gaps: List<Text> = [" ", "\t", "\n", "\u{a0}", "\u{2009}", "\u{2028}", "\u{3000}"]

pub const marks: List<Text> = [
  "\u{1}",
  "\u{ad}",
  "\u{200b}",
  "\u{200d}",
  "\u{200f}",
  "\u{2060}",
  "\u{fe0f}",
  "\u{feff}",
]
