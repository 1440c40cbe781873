// The differences that have been found for one leg, and the time that they give it.
import ../share/hill { HalfMinutes, most_minutes }

// Every pair of trips gives a difference, so a busy leg has millions. They're counted, not listed:
// `counts[m]` of them are m minutes. Those that aren't positive are only counted in `set_aside`.
pub type Evidence { pub readonly counts: List<Size>, pub readonly set_aside: Size = 0 }
  claim @counts.size == most_minutes and @counts[0] == 0

pub fn Evidence.new() -> Evidence {
  claim result.size() == 0

  Evidence { counts: List.filled(most_minutes, Size(0)) }
}

// The number of positive differences.
pub fn Evidence.size(self) -> Int { @counts.sum() }

pub fn Evidence.add(edit self, difference: Int, pairs: Size) {
  require difference < most_minutes
  claim @size() == old @size() + (if difference > 0 { pairs } else { 0 })
  claim every m in 1..most_minutes {
    @counts[m] == old @counts[m] + (if m == difference { pairs } else { 0 })
  }

  if difference > 0 { @counts[difference] += pairs } else { @set_aside += pairs }
}

// The middle positive difference, or halfway between the middle two.
pub fn Evidence.median(self) -> HalfMinutes? {
  claim (result is none) == (@size() == 0)

  // No leg takes no time, and a few wild reports can't drag its time away from the rest: at most
  // half of the differences are below it, and at most half are above.
  claim if result is some(time) {
    2 <= time < 2 * most_minutes
      and 2 * @counts[..(time + 1) / 2].sum() <= @size()
      and 2 * @counts[time / 2 + 1..].sum() <= @size()
  }

  size = @size()
  if size == 0 { return none }

  // The sum of two numbers of minutes is their mean in half minutes.
  @at_rank((size - 1) / 2) + @at_rank(size / 2)
}

// The difference that would be at this index if they were listed in order.
fn Evidence.at_rank(self, rank: Int) -> Int {
  require 0 <= rank < @size()
  claim 1 <= result < most_minutes
  claim @counts[..result].sum() <= rank < @counts[..result + 1].sum()

  var passed = 0
  for minutes, count in @counts {
    passed += count
    if passed > rank { return minutes }
  }

  panic("the rank is below the size")
}
