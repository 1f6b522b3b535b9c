import ../rules/sample { sample }
import ../testing/scenes { unframed_chart }

fn notes(lens: Lens) -> List<Text> {
  (home, office, hermit) = (0, 6, 11)
  marks = unframed_chart(sample, lens).marks
  [home, office, hermit].map(id => note_for(marks[id], lens))
}

test "only a place that's on a ring has a time written under it" {
  expect notes(:sketch) == ["", "", ""]
  expect notes(:time(0)) == ["", "", "cut off"]
  expect notes(:rings(0)) == ["", "38 min", "no way there"]
}
