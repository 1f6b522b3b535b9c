import ../testing/landmarks { cafe, clock, harbor, hermit, home, market, office }
import ../testing/towns { bus, coast, crimson, number_7, sample_with }
import ./sample { sample }
import ./town { Town }

test "a line needs 2 to 15 different stops, and takes 999 minutes at most" {
  ids = List.filled_by(16, id => PlaceId(id))
  hops = List.filled(15, Minutes(1))
  expect bus("A", 0, [], []) fails :too_few_stops
  expect bus("A", 0, [0], []) fails :too_few_stops
  expect bus("A", 0, ids, hops) fails :too_many_stops
  expect bus("A", 0, ids[1..], hops[1..]) succeeds
  expect bus("A", 0, [0, 1, 0], [1, 1]) fails :repeated_stop
  expect bus("A", 0, [0, 1, 2], [500, 500]) fails :too_long
  expect bus("A", 0, [0, 1, 2], [500, 499]) succeeds
}

test "a line runs on past a place that's removed, or is shortened, or goes" {
  for (id, stops, hops) in [
    (market, [home, clock, office], [10, 7]),
    (home, [market, clock, office], [4, 7]),
    (office, [home, market, clock], [6, 4]),
  ] {
    expect number_7().switched(false).without(id)
      == Line("No. 7", :bus, crimson, 6, stops, hops.map(it => Minutes(it)), is_running: false)
  }

  expect number_7().without(cafe) == number_7()
  expect bus("A", 0, [0, 1], [5]).without(each(0, 1)) is none
}

test "a town holds twelve lines, each with its own name, that stop at its own places" {
  var town = sample_with([number_7(), coast()])
  expect town.add_line(bus("No. 7", 0, [home, cafe], [5])) fails :name_taken
  expect town.change_line(1, bus("No. 7", 0, [home, cafe], [5])) fails :name_taken
  expect town.add_line(bus("A", 0, [home, 12], [5])) fails :unknown_place
  expect town.change_line(0, bus("A", 0, [home, 12], [5])) fails :unknown_place
  expect town.change_line(0, number_7()) succeeds
  expect town == sample_with([number_7(), coast()])
  for at in 2..12 { town.add_line(bus("Line {at}", 0, [home, cafe], [5])) }
  expect town.add_line(bus("A", 0, [home, cafe], [5])) fails :too_many_lines
}

test "a new place doesn't inherit the lines of a removed one" {
  var town = sample_with([number_7(), coast()])
  for id in [hermit, harbor] { town.remove_place(id) }
  expect town.add_place("Pond", :tree, town.places[0].spot) == harbor and town.lines == [number_7()]
}

test "saved lines read back with their switches, unless one breaks a rule" {
  town = sample_with([number_7().switched(false), coast()])
  saved = json.encode(town)
  expect json.try_decode<Town>(saved) == town
  for (good, bad) in [
    (`"No. 7"`, `"Coast"`),
    (`"No. 7"`, `" "`),
    (`"mode":"train","color"`, `"mode":"boots","color"`),
    (`"#c8102e`, `"#c8102`),
    (`"#c8102e"`, `"#c8102e00"`),
    (`"wait":6`, `"wait":61`),
    (`"wait":6`, `"wait":-1`),
    (`"wait":6`, `"wait":2.5`),
    (`[0,3,4,6]`, `[0,3,4,0]`),
    (`[0,3,4,6]`, `[0,3,4,12]`),
    (`[0,3,4,6]`, `[0,3,4]`),
    (`[0,3,4,6],"hops":[6,4,7]`, `[0],"hops":[]`),
    (`[6,4,7]`, `[6,0,7]`),
    (`[6,4,7]`, `[500,499,1]`),
  ] {
    expect saved.contains(good) and json.try_decode<Town>(saved.replace(good, bad)) is none
  }
}

test "a saved map is unreadable with a 16th stop or a 13th line" {
  var town = copy sample
  for _ in 0..4 { town.add_place("Hut", :house, town.places[0].spot) }
  (stops, lines, is_readable) = each((15, 12, true), (16, 12, false), (15, 13, false))
  written = List
    .filled_by(lines, at => json.encode(Line { ..coast(), name: "Line {at}" }))
    .map(line => line.replace("[4,8,11]", json.encode(List.filled_by(stops, id => id))))
    .map(line => line.replace("[5,10]", json.encode(List.filled(stops - 1, 1))))
  saved = json.encode(town).replace(`"lines":[]`, "\"lines\":[{written.join(",")}]")
  expect json.try_decode<Town>(saved)?.lines.size == if is_readable { 12 } else { none }
}

expect json.try_decode<Town>(`{"places":[],"links":[],"strokes":[]}`) == Town()
