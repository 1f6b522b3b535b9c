// Checks the rings that were last painted, which needs the fake easel.
import test_tabs { BrowserTab, css }
import ../map/plane { distance }
import ../paint/easel { read_map }
import ./driver { trips }

fn minutes_in(text: Str) -> F64? { (try text.strip_suffix(" min")).to_float() }

// Measures the picture against its first ring. Each ring and each place has to be as far out as its
// label says, and a place that has no time has to be beyond them all. Each place has to be as far
// out as the list says too, whether or not its name shows.
pub fn expect_true_radii(tab: BrowserTab) {
  seen = read_map()
  middle = seen.rings[0].center
  minute =
    seen.rings[0].radius / (minutes_in(seen.ring_labels[0].text) else panic("it has no time"))
  expect seen.rings.size == seen.ring_labels.size
  for at, ring in seen.rings {
    label = seen.ring_labels[at]
    expect ring.center == middle and distance(label.at, middle).is_near(ring.radius, 1e-6)
    expect minutes_in(label.text) is some(minutes) and ring.radius.is_near(minutes * minute, 1e-6)
  }

  outermost = seen.rings[seen.rings.size - 1].radius + 1e-6
  var unnamed = seen.badges.filter(badge => badge != middle)
  for label in seen.labels.filter(it => not it.note.is_empty()) {
    fitting = unnamed.filter(badge => match minutes_in(label.note) {
      some(minutes) => distance(badge, middle).is_near(minutes * minute, 1e-6)
        and distance(badge, middle) < outermost
      none => label.note == "no way there" and distance(badge, middle) > outermost
    })

    own = fitting.min_by(badge => distance(badge, label.at))
      else panic("no badge is where {label.name} should be")
    expect distance(own, label.at) < 90.0 or seen.has_line(label, own)
    _ = unnamed.remove(unnamed.find(own) else panic("it came from this list"))
  }

  radii = seen.badges.map(badge => distance(badge, middle)).sorted()
  expect radii[0] == 0.0 and radii.size == trips(tab).size + 1
  times = tab.texts(css(".trip b")).filter_map(it => it.to_float())
  for at, radius in radii[1..] {
    expect if times.get(at) is some(minutes) {
      radius.is_near(minutes * minute, 1e-6) and radius < outermost
    } else {
      radius > outermost
    }
  }
}
