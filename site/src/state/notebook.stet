// Holds the town.
import ../rules/link { PlaceId }
import ../rules/sample { sample }

pub live town = sample

// The same id, unless its place has gone from the town.
pub fn present(id: PlaceId?) -> PlaceId? {
  if @town.has(try id) { id } else { none }
}

pub fn name_of(id: PlaceId) -> Text { @town.place(id)?.name else "" }
