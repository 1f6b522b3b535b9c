// A link as it's being typed, which needn't have its minutes until it's saved.
import ./boots
import ./link { Link, Minutes, Mode, PlaceId }
import ./refusal { Refusal }
import ./town { Town }

// It keeps its minutes while its mode is boots, in case that's changed back.
pub data LinkDraft { from: PlaceId, to: PlaceId, mode: Mode = :walk, minutes: Minutes? = none }

// The town has to have two places.
pub fn LinkDraft.blank(town: Town) -> LinkDraft {
  LinkDraft { from: town.places[0].id, to: town.places[1].id }
}

pub fn LinkDraft.from_link(link: Link) -> LinkDraft {
  LinkDraft { from: link.from, to: link.to, mode: link.mode, minutes: link.minutes }
}

pub fn LinkDraft.to_link(self) -> Link {
  if @mode == :boots { return boots.between(@from, @to) }
  Link(@from, @to, @mode, @minutes else fail Refusal.no_minutes)
}
