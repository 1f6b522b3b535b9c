// A link is one way of getting between two places. It takes the same time in both directions.
import json { Json }

pub const max_places = 40

pub type PlaceId = Int where 0 <= it < max_places
pub type Minutes = Int where 1 <= it <= 999, "Enter whole minutes, from 1 to 999."

pub table Mode | label: Str {
  walk         | "Walk"
  bus          | "Bus"
  train        | "Train"
  boots        | "Boots"
}

pub data Link { from: PlaceId, to: PlaceId, mode: Mode, minutes: Minutes }
pub Link is Json

pub fn Link.reversed(self) -> Link {
  claim result.from == @to and result.to == @from
  claim result.mode == @mode and result.minutes == @minutes

  Link { ..self, from: @to, to: @from }
}

// The two places, in the same order whichever way the link faces.
pub fn Link.ends(self) -> (PlaceId, PlaceId) { (min(@from, @to), max(@from, @to)) }
