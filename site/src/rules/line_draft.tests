import ../testing/landmarks { cafe }
import ../testing/towns { number_7, sample_with }
import ./sample { sample }

test "a line's draft gives the same line back, even if it's off" {
  line = number_7().switched(each(true, false))
  expect LineDraft.from_line(line).to_line() == line
}

test "inserting a stop anywhere and removing it again changes nothing" {
  var draft = LineDraft.from_line(number_7())
  at = each(0..=4)
  draft.insert_stop(at, sample)
  expect draft.stops[at] == cafe and draft.hops.count(hop => hop == "") == 1
  draft.remove_stop(at)
  expect draft.to_line() == number_7()
}

test "removing a stop does what removing its place would" {
  var draft = LineDraft.from_line(number_7())
  at = each(0..4)
  draft.remove_stop(at)
  expect draft.to_line() == number_7().without(number_7().stops[at])
}

test "each new line starts with a color that no other has, until the map is full" {
  var town = sample_with([number_7()])
  for at in 1..12 {
    town.add_line(
      LineDraft { ..LineDraft.blank(town), name: "Line {at}", wait: "0", hops: ["1"] }.to_line()
    )
  }

  expect Set.of(town.lines.map(line => line.color.rgba)).size == 12
  expect LineDraft.blank(town) fails :too_many_lines
  freed = town.lines[4].color
  town.remove_line(4)
  expect LineDraft.blank(town).color == freed
}
