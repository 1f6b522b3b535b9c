import ../testing/landmarks { hermit, home, office }
import ./sample { sample }

test "the sample's commute is a walk, a walk, the train and a walk" {
  times = sample.timetable(true)
  expect times.minutes(home, office) == 8 + 7 + 16 + 7
  expect times.minutes(office, home) == 38
  expect times.minutes(home, hermit) is none
  expect times.reachable(hermit) == [hermit]
}

test "a lone start leaves the largest group ashore, or the earliest of the largest" {
  a = Link(1, 2, :bus, 3)
  b = Link(4, 3, :bus, 3)
  c = Link(5, 3, :bus, 3)
  expect Timetable([0, 1, 2, 3, 4, 5], [a, b, c]).mainland(0) == [3, 4, 5]
  expect Timetable([0, 1, 2, 3, 4, 5], [b, a]).mainland(0) == [1, 2]
  expect Timetable([], []).mainland(none) == []
}

test "a start that reaches one other place is ashore, beside a group of any size" {
  times =
    Timetable([0, 1, 2, 3, 4], [Link(0, 1, :bus, 3), Link(1, 2, :bus, 3), Link(4, 3, :bus, 3)])
  expect times.mainland(each(3, 4)) == [3, 4] and times.mainland(2) == [0, 1, 2]
}

expect pairs([4, 1, 7]) == [(4, 1), (4, 7), (1, 7)]
