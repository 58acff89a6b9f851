// The outlines in the picture of a bell, as SVG paths. The bell's axis is at x = 0.
import math { tau }
import ./casting { Depth, Depths, Ring, ring_count }

const shoulder_y = -150.0
const ring_height = 39.0
const lip_y = shoulder_y + ring_height * F64(ring_count)

// How much of the wall one cut takes, which is far more than a real lathe would.
const cut_width = 2.6

// How far the back of a ring seems to rise, as a share of its radius.
const tilt = 0.13

fn point(x: F64, y: F64) -> Text { "{x.to_fixed(1)} {y.to_fixed(1)}" }

// This goes from 0 at the shoulder to 1 at the lip.
fn descent(y: F64) -> F64 { (y - shoulder_y) / (lip_y - shoulder_y) }

fn outer_radius(y: F64) -> F64 {
  t = descent(y)
  104.0 + 32.0 * t + 72.0 * t * t * t * t
}

pub fn inner_radius(y: F64, depth: Depth) -> F64 {
  t = descent(y)
  outer_radius(y) - (26.0 + 20.0 * t * t * t) + cut_width * F64(depth)
}

fn ring_top(ring: Int) -> F64 { shoulder_y + ring_height * F64(ring) }

pub fn ring_middle(ring: Ring) -> F64 { ring_top(ring) + ring_height / 2.0 }

// The outside of the bell, from the left of its lip, over the crown, to the right.
fn outside() -> Text {
  heights = List.filled_by(25, i => shoulder_y + (lip_y - shoulder_y) * F64(i) / 24.0)
  left = heights.reversed().map(y => point(-outer_radius(y), y)).join(" L ")
  right = heights.map(y => point(outer_radius(y), y)).join(" L ")
  "M {left} C -101 -192 -62 -204 0 -204 C 62 -204 101 -192 {right}"
}

// The whole bell, seen from outside.
pub fn silhouette() -> Text {
  radius = outer_radius(lip_y)
  "{outside()} A {point(radius, radius * tilt)} 0 0 1 {point(-radius, lip_y)} Z"
}

// The raised lines that run round the outside, at the shoulder and above the lip.
pub fn moldings() -> Text {
  arcs = [-142.0, -132.0, -104.0, 92.0, 102.0, 146.0].map(y => {
    radius = outer_radius(y)
    "M {point(radius, y)} A {point(radius, radius * tilt)} 0 0 1 {point(-radius, y)}"
  })

  arcs.join(" ")
}

// The face of the metal where the bell is sliced in half. Each cut makes a notch in it deeper.
pub fn section(depths: Depths) -> Text {
  var wall = List<(F64, F64)>()
  for ring, depth in depths {
    for y in [ring_top(ring), ring_middle(ring), ring_top(ring + 1)] {
      wall.push((inner_radius(y, depth), y))
    }
  }

  right = wall.reversed().map(((x, y)) => point(x, y)).join(" L ")
  left = wall.map(((x, y)) => point(-x, y)).join(" L ")
  "{outside()} L {right} H 78 C 74 -176 44 -181 0 -181 C -44 -181 -74 -176 -78 {shoulder_y} L {left} Z"
}

// One ring, where it runs round the back of the bell.
pub fn band(ring: Ring, depth: Depth) -> Text {
  (top, bottom) = (ring_top(ring), ring_top(ring + 1))
  (narrow, wide) = (inner_radius(top, depth), inner_radius(bottom, depth))
  upper = "M {point(-narrow, top)} A {point(narrow, narrow * tilt)} 0 0 1 {point(narrow, top)}"
  lower = "L {point(wide, bottom)} A {point(wide, wide * tilt)} 0 0 0 {point(-wide, bottom)}"
  "{upper} {lower} Z"
}

// The height of the middle of a band, on the bell's axis.
pub fn band_middle(ring: Ring) -> F64 {
  ring_middle(ring) - tilt * inner_radius(ring_middle(ring), 0)
}

// A circle that's as crumpled as a tone is out of tune.
pub fn halo(radius: F64, waves: Int, cents: Int) -> Text {
  height = min(F64(cents.abs()).sqrt() * 0.85, 10.0)
  steps = waves * 10
  points = List.filled_by(steps, i => {
    angle = tau * F64(i) / F64(steps)
    reach = radius + height * (angle * F64(waves)).sin()
    point(reach * angle.cos(), reach * angle.sin())
  })

  "M {points.join(" L ")} Z"
}
