test "a link's draft gives the same link back" {
  link = Link(3, 1, each(Mode.all), 12)
  expect LinkDraft.from_link(link).to_link() == link
}

test "a draft needs its minutes, unless it's of boots" {
  expect LinkDraft { from: 0, to: 1 }.to_link() fails :no_minutes
  expect LinkDraft { from: 0, to: 1, mode: :boots }.to_link() == Link(0, 1, :boots, 1)
}
