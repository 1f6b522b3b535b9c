const spot = Spot { x: 5, y: -7 }

test "a place's draft gives the same name, symbol and spot back" {
  place = Place { id: 3, name: "Mill", symbol: :tower, spot }
  expect PlaceDraft.from_place(place).to_parts() == (place.name, Symbol.tower, spot)
}

test "a draft's name is trimmed, and can't be left out" {
  expect PlaceDraft { name: "\u{a0}Mill ", spot }.to_parts().0 == "Mill"
  expect PlaceDraft { spot }.to_parts() fails :bad_name
}
