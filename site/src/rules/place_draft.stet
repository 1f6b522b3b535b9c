// A place as it's being typed, which needn't have a name until it's saved.
import ./name { Name, name_in }
import ./town { Place, Spot, Symbol }

pub data PlaceDraft { name: Text = "", symbol: Symbol = :house, spot: Spot }

pub fn PlaceDraft.from_place(place: Place) -> PlaceDraft {
  PlaceDraft { name: place.name, symbol: place.symbol, spot: place.spot }
}

// It's the town that gives a new place its id, so this has all the rest.
pub fn PlaceDraft.to_parts(self) -> (Name, Symbol, Spot) { (name_in(@name), @symbol, @spot) }
