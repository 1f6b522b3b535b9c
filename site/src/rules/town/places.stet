// Adding, changing and removing a place.
part of town

pub fn Town.add_place(edit self, name: Name, symbol: Symbol, spot: Spot) -> ignorable PlaceId {
  claim succeeds == (old @places.size < max_places)
  claim @strokes == old @strokes and @lines == old @lines
  claim if fails {
    identical(self, old self)
  } else {
    @places == old @places + [Place { id: result, name, symbol, spot }] and @links == old @links
  }

  if @places.size == max_places { fail Refusal.too_many_places }
  var id: PlaceId = 0
  while @has(id) { id += 1 }
  @places.push(Place { id, name, symbol, spot })
  id
}

// Renames, redraws or moves the place that has this one's id.
pub fn Town.change_place(edit self, changed: Place) {
  claim succeeds == old @has(changed.id)
  claim @places == (old @places).map(place => if place.id == changed.id { changed } else { place })
  claim @links == old @links and @strokes == old @strokes and @lines == old @lines

  at = @places.find_where(place => place.id == changed.id) else fail Refusal.unknown_place
  @places[at] = changed
}

pub fn Town.remove_place(edit self, id: PlaceId) {
  claim @places == (old @places).filter(place => place.id != id)
  claim @links == (old @links).filter(link => link.from != id and link.to != id)
  claim @lines == (old @lines).filter_map(line => line.without(id))
  claim @strokes == old @strokes

  @links.retain(link => link.from != id and link.to != id)
  @lines = @lines.filter_map(line => line.without(id))
  @places.retain(place => place.id != id)
}
