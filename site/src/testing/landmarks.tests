// The ids of the sample's places. The hermit, who is cut off from the rest, comes last.
import ../rules/link { PlaceId }
import ../rules/sample { sample }

pub const home: PlaceId = 0
pub const cafe: PlaceId = 1
pub const west: PlaceId = 2
pub const market: PlaceId = 3
pub const clock: PlaceId = 4
pub const east: PlaceId = 5
pub const office: PlaceId = 6
pub const school: PlaceId = 7
pub const harbor: PlaceId = 8
pub const gran: PlaceId = 9
pub const park: PlaceId = 10
pub const hermit: PlaceId = 11

test "each id is that of the place that it's named for" {
  ids = [home, cafe, west, market, clock, east, office, school, harbor, gran, park, hermit]
  expect ids.filter_map(id => sample.place(id)?.name) == [
    "Home", "Corner Café", "West Station", "Market", "Clock Tower", "East Station", "Office",
    "School", "Harbor", "Gran's", "Beacon Park", "Hermit's Hut",
  ]
}
