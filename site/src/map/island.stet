// The land, which grows to hold whatever has been drawn.
import math { tau }
import random
import ../rules/town { Spot, Town }
import ./plane { Disc, Point, distance_past, golden_angle, heading, point, point_at, spot_at, zero }

// The land is cut into triangles, which show creases when the sheet is crushed. `corners` are
// positions in an island's `mesh`, and `tilt` is how far the facet then leans toward the light.
pub data Facet { corners: [Size; 3], tilt: F64 }

pub fn Facet.edges(self) -> [(Size, Size); 3] {
  [a, b, c] = @corners
  [(a, b), (b, c), (c, a)]
}

pub data Island { coast: List<Point>, mesh: List<Point> }

const coast_points = 168
const mesh_rings = 14

pub const facets = cut_facets()

pub fn Island.new(town: Town) -> Island {
  radii = coast_radii(town)
  Island {
    coast: List.filled_by(coast_points, at => heading(angle_of(at)) * radii[at]),
    mesh: mesh_within(radii),
  }
}

fn angle_of(coast_point: Int) -> F64 { tau * F64(coast_point) / F64(coast_points) }

fn coast_radii(town: Town) -> List<F64> {
  // A river makes no land, so that it can reach the sea.
  dry = town.strokes.filter(stroke => stroke.brush != :river)
  spots = town.places.map(place => place.spot) + dry.flat_map(stroke => stroke.spots)
  var ground = spots.map(spot => ground_under(point_at(spot)))

  // An empty town still has some land to draw on.
  for x in [-140.0, 0.0, 140.0] { ground.push(Disc { center: point(x, 0.0), radius: 280.0 }) }
  var radii = List.filled_by(coast_points, at => distance_past(ground, zero, heading(angle_of(at))))
  for _ in 0..12 { radii = silted(radii) }
  for at in 0..coast_points { radii[at] += roughness(angle_of(at)) }
  radii
}

// The coast's points are further apart far from the middle, so the ground has to be wider there.
fn ground_under(center: Point) -> Disc {
  Disc { center, radius: max(85.0, 0.15 * center.length()) }
}

// Fills in the narrowest bays a little, and takes nothing from the headlands.
fn silted(radii: [F64]) -> List<F64> {
  List.filled_by(radii.size, at => {
    max(radii[at], (radii[(at - 1).floor_mod(radii.size)] + radii[(at + 1) % radii.size]) / 2.0)
  })
}

fn roughness(angle: F64) -> F64 {
  waves = [(5.0, 11.0), (9.0, 9.0), (17.0, 6.0), (29.0, 4.0), (47.0, 3.0)]
  waves.sum(((count, height)) => height * (count * angle + height).sin())
}

// The mesh has a point in the middle, and then rings of 6, 12, 18 and so on, each a little askew.
fn mesh_within(radii: [F64]) -> List<Point> {
  var rng = random.new(7), mesh: List<Point> = [zero]
  for ring in 1..=mesh_rings {
    for step in 0..6 * ring {
      turn = (F64(step) + 0.6 * rng.float()) / F64(6 * ring)

      // It lies between two of the coast's points, and has to stay short of the nearer one.
      before = (turn * F64(coast_points)).to_int_clamped(0, coast_points - 1)
      radius = min(radii[before], radii[(before + 1) % coast_points])
      share = (F64(ring) - 0.25 - 0.5 * rng.float()) / F64(mesh_rings)
      mesh.push(heading(tau * turn) * (radius * share))
    }
  }

  mesh
}

// The outer ring of a mesh, in order.
pub fn rim_of(mesh: [Point]) -> List<Point> { mesh[mesh_position(mesh_rings, 0)..] }

fn mesh_position(ring: Int, step: Int) -> Size {
  if ring == 0 { 0 } else { 3 * ring * (ring - 1) + 1 + step % (6 * ring) }
}

fn cut_facets() -> List<Facet> {
  var rng = random.new(7), triangles = List<[Size; 3]>()
  for ring in 1..=mesh_rings {
    for step in 0..6 * ring {
      inner_step = step - step / ring
      (inner, next) = (mesh_position(ring - 1, inner_step), mesh_position(ring, step + 1))
      triangles.push([inner, mesh_position(ring, step), next])
      if (step + 1) % ring != 0 {
        triangles.push([inner, next, mesh_position(ring - 1, inner_step + 1)])
      }
    }
  }

  triangles.map(corners => Facet { corners, tilt: 2.0 * rng.float() - 1.0 })
}

// Somewhere for a place that's added without a pointer. It spirals out until it has room.
pub fn vacant_spot(town: Town) -> Spot {
  room = 130.0
  var step = 0.0
  loop {
    spot = spot_at(heading(step * golden_angle) * (60.0 * step.sqrt()))
    gaps = town.places.map(place => point_at(place.spot) - point_at(spot))
    if gaps.all(gap => gap.length_squared() > room * room) { return spot }
    step += 1.0
  }
}
