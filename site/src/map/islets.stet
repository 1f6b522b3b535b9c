// Where an offshore place ends up, which is settled in two steps.
//
// 1. `cast_off` moors it in open water, as each chart is made. That knows nothing of the canvas.
// 2. `framed` moves it further out if the canvas calls for that. An islet stops shrinking once the
//    map is small, so the water round it has to be measured in pixels.
//
// The steps are apart so that a change of the canvas's size doesn't lay the town out again.
part of chart

// How far an islet goes from its marker's middle at most, in the marker's radii.
pub const islet_reach = 2.3

// In pixels, from shore to shore.
const least_water = 10.0

// Two islets on opposite sides of the mainland, and the water between, need about 125 pixels.
const least_frame = 140.0

// The markers of the offshore places may have moved, and nothing else has changed.
spec fn moves_only_castaways(earlier: Chart, later: Chart) -> Bool {
  identical(later, Chart { ..earlier, marks: later.marks })
    and every id, _ in earlier.marks { later.marks.has(id) }
    and every id, mark in later.marks {
      earlier.marks.get(id) is some(before)
        and identical(
          mark,
          if before.standing == :offshore { Mark { ..before, at: mark.at } } else { before },
        )
    }
}

// The first step.
fn Chart.cast_off(edit self) {
  proved require every id, mark in @marks { mark.place.id == id }
  claim moves_only_castaways(old self, self)

  castaways = @marks.values().filter(mark => mark.standing == :offshore)
  if castaways.is_empty() { return }
  berths = offshore.moorings(castaways.map(mark => mark.at), @land(), @outer_ring())
  for at, mark in castaways { @marks[mark.place.id].at = berths[at] }
}

fn Chart.outer_ring(self) -> Disc? {
  :rings(center) = @lens else return none
  Disc { center: @marks[center].at, radius: F64(try @ring_times.last()) * @minute_length }
}

// The second step. The camera has to show what's `also_in_sight` too.
pub fn framed(chart: Chart, canvas: Point, also_in_sight: Bounds? = none) -> Chart {
  claim moves_only_castaways(chart, result)
  claim if are_on_their_rings(chart.marks, chart.minute_length) {
    are_on_their_rings(result.marks, result.minute_length)
  }

  frame = frame_within(canvas)
  has_castaways = chart.marks.any((_, mark) => mark.standing == :offshore)
  if not has_castaways or min(frame.size().x, frame.size().y) < least_frame { return chart }

  // Moving them out shrinks the fitted map, and then they need more room. So each try leaves enough
  // for a map that's a little smaller than the last.
  var scale = fitted_scale(chart, frame, also_in_sight)
  loop {
    planned = 0.97 * scale
    islet = islet_reach * marker_radius_at(planned)
    moved = chart.with_water(islet / planned, least_water / planned)
    scale = fitted_scale(moved, frame, also_in_sight)
    if scale >= planned { return moved }
  }
}

fn fitted_scale(chart: Chart, frame: Bounds, also_in_sight: Bounds?) -> F64 {
  bounds = chart.bounds()
  fitted(bounds.joined(also_in_sight else bounds), frame).scale
}

// Each place stands on an islet of this radius. The offshore ones go straight out to sea until they
// all have this much `water` between them and the mainland. They all go as far, and so stay apart.
fn Chart.with_water(self, islet: F64, water: F64) -> Chart {
  claim moves_only_castaways(self, result)

  (land, marks) = (@land(), @marks.values())
  middle = average(land)
  berths = marks.filter(mark => mark.standing == :offshore).map(mark => mark.at)
  ashore = marks.filter(mark => mark.standing != :offshore).map(mark => mark.at)
  further = max(
    offshore.shortfall(berths, middle, land, islet + water),
    offshore.shortfall(berths, middle, ashore, 2.0 * islet + water),
  )

  var moved = copy self
  for id, mark in @marks {
    if mark.standing != :offshore { continue }
    moved.marks[id].at = mark.at + direction(mark.at - middle) * further
  }

  moved
}
