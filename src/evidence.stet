// The differences that have been found for one leg, and the time that they give it.
import ../share/hill { HalfMinutes, most_minutes }

// No trip can take 600 minutes longer than another.
pub type Bound = Int where 0 <= it < most_minutes

// Every pair of trips gives a difference, so a busy leg has millions. They're counted, not listed:
// `counts[m]` of them are m minutes. Those that aren't positive are only counted in `set_aside`.
pub type Evidence { pub readonly counts: List<Size>, pub readonly set_aside: Size = 0 }
  claim @counts.size == most_minutes and @counts[0] == 0

pub fn Evidence.new() -> Evidence {
  claim every most: Bound { result.up_to(most) == 0 }

  Evidence { counts: List.filled(most_minutes, Size(0)) }
}

// The number of positive differences.
pub fn Evidence.size(self) -> Int { @counts.sum() }

// The number of differences that are at most this many minutes, counting those set aside.
pub spec fn Evidence.up_to(self, most: Bound) -> Int { @set_aside + @counts[..most + 1].sum() }

pub fn Evidence.add(edit self, difference: Int, pairs: Size) {
  require difference < most_minutes
  claim every most: Bound {
    @up_to(most) == (old self).up_to(most) + (if difference <= most { pairs } else { 0 })
  }

  if difference > 0 { @counts[difference] += pairs } else { @set_aside += pairs }
}

// The middle positive difference, or halfway between the middle two.
pub fn Evidence.median(self) -> HalfMinutes? {
  claim (result is none) == (@size() == 0)

  claim if result is some(time) {
    any low in 1..most_minutes {
      @is_at_rank(low, (@size() - 1) / 2) and @is_at_rank(time - low, @size() / 2)
    }
  }

  // No leg takes no time. At most half of the differences are below it, and at most half are above,
  // though one wild trip may be in most of them.
  claim if result is some(time) {
    2 <= time < 2 * most_minutes
      and 2 * @counts[..(time + 1) / 2].sum() <= @size()
      and 2 * @counts[time / 2 + 1..].sum() <= @size()
  }

  size = @size()
  if size == 0 { return none }

  // The sum of two numbers of minutes is their mean in half minutes.
  @at_rank((size - 1) / 2) + @at_rank(size / 2)
}

// Whether this difference would be at this index if they were listed in order.
pub spec fn Evidence.is_at_rank(self, minutes: Int, rank: Int) -> Bool {
  1 <= minutes < most_minutes and @up_to(minutes - 1) <= @set_aside + rank < @up_to(minutes)
}

fn Evidence.at_rank(self, rank: Int) -> Int {
  require 0 <= rank < @size()
  claim @is_at_rank(result, rank)

  var passed = 0
  for minutes, count in @counts {
    passed += count
    if passed > rank { return minutes }
  }

  panic("the rank is below the size")
}
