import ./link { Minutes }

fn line_of(gaps: [Minutes]) -> List<Link> {
  List.filled_by(gaps.size, at => Link(at, at + 1, :walk, gaps[at]))
}

const ids: List<PlaceId> = [0, 1, 2, 3, 4]

test "boots shorten some journeys, and open others without claiming to save time on them" {
  links = line_of([10, 20, 5])
  found = effect(Timetable(ids, links), Timetable(ids, links + [between(0, 3), between(4, 1)]))
  expect found.shortened.map(it => (it.before, it.after)) == [(30, 6), (35, 1), (20, 16), (25, 11)]
  expect found.minutes_saved() == 24 + 34 + 4 + 14 and found.opened == 4
  expect found.best() == Shortcut { from: 0, to: 3, before: 35, after: 1 }
}

test "the best pair saves as much as trying every pair would" (
  gaps: [Minutes; 4],
  across: Minutes,
) {
  links = line_of(gaps) + [Link(1, 4, :bus, across)]
  real = Timetable(ids, links)
  tried = pairs(ids).map(((a, b)) => effect(real, Timetable(ids, links + [between(a, b)])))
  chosen = best_pair(real) else panic("the ends of a line are over a minute apart")
  saved = effect(real, Timetable(ids, links + [chosen])).minutes_saved()
  expect tried.map(it => it.minutes_saved()).max() == saved
}

type Few = Int where 0 <= it < 5

fn minutes_saved_by(pair: Link, links: [Link]) -> Int {
  effect(Timetable(ids, links), Timetable(ids, links + [pair])).minutes_saved()
}

test "no pair saves more than the best, even in a town that's in pieces" (
  entries: [(Few, Few, Minutes); 4],
) {
  links = entries.filter(it => it.0 != it.1).map(((a, b, minutes)) => Link(a, b, :bus, minutes))
  most = pairs(ids).map(((a, b)) => minutes_saved_by(between(a, b), links)).max()
  match best_pair(Timetable(ids, links)) {
    some(chosen) => expect minutes_saved_by(chosen, links) == most and most != 0
    none => expect most == 0
  }
}

expect best_pair(Timetable(ids, line_of([1]))) is none
expect best_pair(Timetable([], [])) is none
