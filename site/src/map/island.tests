import ../testing/geometry { is_inside }

test "the island holds every place, wherever it's drawn" (spots: List<Spot>) {
  var town = Town()
  for spot in spots[..min(spots.size, 40)] { town.add_place("Hut", :house, spot) }
  coast = Island(town).coast
  expect town.places.all(place => is_inside(coast, point_at(place.spot)))
}

test "a distant place doesn't slip between two points of the coast" {
  var town = Town()
  town.add_place("Hut", :house, Spot { x: -2638, y: -690 })
  expect is_inside(Island(town).coast, point(-2638.0, -690.0))
}

test "the facets all face up, and fill the mesh's outer ring" {
  mesh = Island(Town()).mesh
  areas = facets.map(facet => {
    [a, b, c] = facet.corners
    (mesh[b] - mesh[a]).cross(mesh[c] - mesh[a])
  })

  rim = mesh[mesh.size - 6 * mesh_rings..]
  whole = List.filled_by(rim.size, at => rim[at].cross(rim[(at + 1) % rim.size])).sum()
  expect areas.all(area => area > 0.0) and areas.sum().is_near(whole, 0.01)
}
