// The words that the page and the server both use for the neighborhood.

// Landmarks are numbered from 1, and a number is never used again.
pub type LandmarkId = Int

// A form shows the message that follows each `where`.
pub type LandmarkName = Text
  where not it.is_blank() and it.char_count() <= 30, "Enter a name of up to 30 characters."

pub type Percent = Int where 0 <= it <= 100, "Choose a number from 0 to 100."

// The map shows the hill from the front, so a landmark that's drawn higher up is higher up.
pub data Spot { across: Percent, height: Percent }

// Many alleys have no name, so this may be empty.
pub type PathName = Text where it.char_count() <= 40, "Keep the name to 40 characters."

pub table PathKind | label: Str {
  alley            | "Alley"
  stairs           | "Stairs"
}

// A path is known by the landmarks at its ends, with the lower number first.
pub type Ends = (LandmarkId, LandmarkId)

pub fn ends(one: LandmarkId, other: LandmarkId) -> Ends {
  // The rules and the code both call this, so only this claim would notice a mistake in it.
  claim result.0 <= result.1 and (result == (one, other) or result == (other, one))

  (min(one, other), max(one, other))
}

pub const longest_trail = 60
pub const most_minutes = 600

// The landmarks that a trip passed, in order.
pub type Trail = List<LandmarkId>
  where 2 <= it.size <= longest_trail, "A trip passes from 2 to 60 landmarks."

pub type Minutes = Int where 1 <= it <= most_minutes, "Enter whole minutes, from 1 to 600."

// The most characters in a search of someone's trips.
pub const longest_search = 200

// A median of whole minutes can end in a half, so learned times are counted in halves.
pub type HalfMinutes = Size

// A path, walked in one direction.
pub data Leg { from: LandmarkId, to: LandmarkId }

pub fn legs_of(trail: [LandmarkId]) -> List<Leg> {
  claim result.size == max(trail.size - 1, 0)
  claim every i, leg in result { leg.from == trail[i] and leg.to == trail[i + 1] }

  List.filled_by(max(trail.size - 1, 0), i => Leg { from: trail[i], to: trail[i + 1] })
}

pub fn trail_along(legs: [Leg]) -> List<LandmarkId> {
  legs[..min(1, legs.size)].map(leg => leg.from) + legs.map(leg => leg.to)
}
