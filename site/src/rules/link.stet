// A link is one way of getting between two places. It takes the same time in both directions.
import json { Json }
import ./limits { max_places }

pub const stride_minutes = 1

pub type PlaceId = Int where 0 <= it < max_places
pub type Minutes = Int where 1 <= it <= 999, "Enter whole minutes, from 1 to 999."

pub table Mode | label: Str {
  walk         | "Walk"
  bus          | "Bus"
  train        | "Train"
  boots        | "Boots"
}

pub type Link {
  pub readonly from: PlaceId,
  pub readonly to: PlaceId,
  pub readonly mode: Mode,
  pub readonly minutes: Minutes,
}
  claim if @mode == :boots { @minutes == 1 }

// Boots take one stride, whatever minutes are given.
pub fn Link.new(from: PlaceId, to: PlaceId, mode: Mode, minutes: Minutes) -> Link {
  claim result.from == from and result.to == to and result.mode == mode
  claim if mode != :boots { result.minutes == minutes }

  Link { from, to, mode, minutes: if mode == :boots { stride_minutes } else { minutes } }
}

pub Link is Json {
  version = 2
  fn upgrade(take old: LinkV1) -> Link { Link(old.from, old.to, old.mode, old.minutes) }
}

// The first version saved boots with any minutes. A map that has such a pair still has to open.
data LinkV1 { from: PlaceId, to: PlaceId, mode: Mode, minutes: Minutes }
pub LinkV1 is Json

pub fn Link.reversed(self) -> Link {
  claim result.from == @to and result.to == @from
  claim result.mode == @mode and result.minutes == @minutes

  Link { ..self, from: @to, to: @from }
}

// Boots count only while they're worn.
pub fn Link.is_in_use(self, wears_boots: Bool) -> Bool { wears_boots or @mode != :boots }

// The two places, in the same order whichever way the link faces.
pub fn Link.ends(self) -> (PlaceId, PlaceId) { (min(@from, @to), max(@from, @to)) }

// Twins are the same link, whatever their minutes.
pub fn Link.is_twin_of(self, other: Link) -> Bool {
  spec has_same_ends =
    (other.from, other.to) == (@from, @to) or (other.to, other.from) == (@from, @to)
  claim result == (other.mode == @mode and has_same_ends)

  @mode == other.mode and @ends() == other.ends()
}
