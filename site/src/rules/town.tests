import json
import ../testing/towns { add_unchecked, bus }
import ./journeys { quickest }

const middle = Spot { x: 0, y: 0 }

fn hamlet() -> Town {
  var town = Town()
  for name in ["Home", "Mill", "Inn"] { town.add_place(name, :house, middle) }
  town.add_link(Link(0, 1, :bus, 5))
  town.add_link(Link(2, 1, :walk, 7))
  town.add_link(Link(0, 2, :walk, 40))
  town
}

test "removing a place takes its links, so a new place doesn't inherit them" {
  var town = hamlet()
  town.remove_place(1)
  expect town.add_place("Pond", :tree, middle) == 1
  expect quickest(town.timetable(true).offered, 0).map((to, journey) => (to, journey.minutes))
    == [(0, 0), (2, 40)]
}

test "a slower link beside a quicker one changes no time" {
  var town = hamlet()
  town.add_link(Link(0, 1, each(Mode.bus, Mode.train), 50))
  expect quickest(town.timetable(true).offered, 0) == quickest(hamlet().timetable(true).offered, 0)
}

test "a link needs two different places that are on the map" {
  var town = hamlet()
  expect town.add_link(Link(1, 1, :bus, 5)) fails :same_place
  expect town.change_link(0, Link(1, 9, :bus, 5)) fails :unknown_place
  expect town == hamlet()
}

test "a full town refuses more" {
  var town = hamlet()
  link = Link(0, 1, :bus, 5)
  for _ in 3..40 { town.add_place("Hut", :house, middle) }
  add_unchecked(edit town, List.filled(157, link))
  town.add_stroke(Stroke { brush: :river, spots: List.filled(3000, middle) })
  expect town.add_place("Hut", :house, middle) fails :too_many_places
  expect town.add_link(Link(0, 1, :train, 5)) fails :too_many_links
  expect town.add_stroke(Stroke { brush: :woods, spots: [middle] }) fails :out_of_ink
}

test "a saved town reads back, unless it has been edited to break a rule" {
  saved = json.encode(hamlet())
  expect json.try_decode<Town>(saved) == hamlet()
  expect json.try_decode<Town>(saved.replace(`"to":2`, `"to":7`)) is none
  expect json.try_decode<Town>(saved.replace(`"id":2`, `"id":1`)) is none
  expect json.try_decode<Town>(saved.replace(`"minutes":5`, `"minutes":-5`)) is none
  expect json.try_decode<Town>(saved.replace(`"bus"`, `"boots"`)) is none
  expect json.try_decode<Town>(`{}`) is none
}

test "changing or removing one of two equal links leaves the other" {
  var town = hamlet()
  [ride, lane, road] = hamlet().links else panic("the hamlet has three links")
  train = Link(2, 0, :train, 3)
  add_unchecked(edit town, [ride])
  town.change_link(3, train)
  expect town.links == [ride, lane, road, train]
  add_unchecked(edit town, [lane])
  town.remove_link(1)
  expect town.links == [ride, road, train, lane]
}

test "an older map's twin boots can be read, saved as they are and changed, but get no third" {
  var town = hamlet()
  add_unchecked(edit town, [Link(0, 1, :boots, 1), Link(1, 0, :boots, 1)])
  expect json.try_decode<Town>(json.encode(town)) == town
  expect town.change_link(4, Link(1, 0, :boots, 1)) succeeds
  expect town.add_link(Link(1, 0, :boots, 1)) fails :twin_boots
  expect town.change_link(0, Link(0, 1, :boots, 1)) fails :twin_boots
  expect town.change_link(4, Link(1, 2, :boots, 1)) succeeds
  expect town.change_link(4, Link(1, 0, :boots, 1)) fails :twin_boots
}

test "a link can't be changed into another, by its kind or by either end" {
  var town = hamlet()
  town.add_link(Link(0, 1, :train, 2))
  before = copy town
  expect town.change_link(3, Link(1, 0, :bus, 2)) fails :twin_link(:bus)
  expect town.change_link(1, Link(2, 0, :walk, 7)) fails :twin_link(:walk)
  expect town.change_link(2, Link(1, 2, :walk, 40)) fails :twin_link(:walk)
  expect town == before
}

test "an older map's twin walks can each be saved, either way round, but can't come back" {
  var town = hamlet()
  add_unchecked(edit town, [Link(1, 2, :walk, 7)])
  expect json.try_decode<Town>(json.encode(town)) == town
  expect town.change_link(3, Link(2, 1, :walk, 9)) succeeds
  expect town.change_link(1, Link(2, 1, :bus, 7)) succeeds
  expect town.change_link(1, Link(2, 1, :walk, 7)) fails :twin_link(:walk)
}

fn minutes_of(town: Town) -> List<Int> { town.links.map(link => Int(link.minutes)) }

test "a link that's entered again keeps its row and its direction, and changes nothing else" {
  var town = hamlet()
  town.add_link(Link(1, 2, :walk, 6))
  expect town == Town {
    ..hamlet(),
    links: [Link(0, 1, :bus, 5), Link(2, 1, :walk, 6), Link(0, 2, :walk, 40)],
  }
}

test "slower minutes are taken just when another way is as quick as the link was" {
  var town = hamlet()
  town.add_link(Link(0, 2, :walk, 999))
  expect minutes_of(town) == [5, 7, 999]

  // By the mill it's 12 minutes.
  for minutes in [12, 13] { town.add_link(Link(0, 2, :walk, Minutes(minutes))) }
  expect minutes_of(town) == [5, 7, 13]
  for minutes in [11, 12] { town.add_link(Link(0, 2, :walk, Minutes(minutes))) }
  expect minutes_of(town) == [5, 7, 11]
}

test "a running line can stand in for a link that's slowed, but boots and a stopped line can't" {
  var town = hamlet()
  town.add_link(Link(0, 1, :boots, 1))
  town.add_line(bus("Shuttle", 2, [1, 0], [3]).switched(false))
  town.add_link(Link(0, 1, :bus, 9))
  expect minutes_of(town) == [5, 7, 40, 1]
  town.switch_line(0, true)
  town.add_link(Link(0, 1, :bus, 9))
  expect minutes_of(town) == [9, 7, 40, 1]
}

test "of an older map's twins, the quickest is entered again, and the earliest in a tie" {
  var town = hamlet()
  add_unchecked(edit town, List.filled(2, Link(2, 0, :walk, 8)))
  town.add_link(Link(0, 2, :walk, 10))
  expect minutes_of(town) == [5, 7, 40, 10, 8]
  town.add_link(Link(0, 2, :walk, 6))
  expect minutes_of(town) == [5, 7, 40, 10, 6]
  town.add_link(Link(0, 2, :walk, 7))
  expect minutes_of(town) == [5, 7, 40, 10, 6]
}
