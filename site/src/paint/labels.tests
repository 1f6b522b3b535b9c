import ../rules/sample { sample }
import ../testing/landmarks { hermit, home, office }
import ../testing/scenes { unframed_chart }

fn notes(lens: Lens) -> List<Text> {
  marks = unframed_chart(sample, lens).marks
  [home, office, hermit].map(id => note_for(marks[id], lens))
}

test "only a place that's on a ring has a time written under it" {
  expect notes(:sketch) == ["", "", ""]
  expect notes(:time(home)) == ["", "", "cut off"]
  expect notes(:rings(home)) == ["", "38 min", "no way there"]
}
