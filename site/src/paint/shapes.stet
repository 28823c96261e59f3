// What each form of speck looks like close up. These draw at the origin with a radius of 1.
import browser
import math { pi, tau }
import ../rules/curves { blend, chance }
import ../rules/point { Point }
import ./pen { Pen, fill_circle, trace }

pub fn polar(angle: F64, length: F64) -> Point { Point { x: angle.cos(), y: angle.sin() } * length }

// A drop is a lens, so it's dark toward the light and bright on the far side.
pub fn paint_drop(pen: Pen) {
  water = pen.create_radial_gradient(-0.15, -0.2, 0.1, 0, 0, 1)
  water.add_color_stop(0, "rgb(40 80 150 / 0.25)")
  water.add_color_stop(0.65, "rgb(90 160 235 / 0.35)")
  water.add_color_stop(0.92, "rgb(160 215 255 / 0.7)")
  water.add_color_stop(1, "rgb(225 245 255 / 0.95)")
  pen.fill_style = water
  fill_circle(pen, Point {}, 1.0)
  paint_glow(pen, Point { x: 0.3, y: 0.46 }, 0.44, "255 222 186", 0.55)
  paint_shine(pen)
}

fn paint_glow(pen: Pen, at: Point, radius: F64, color: Str, opacity: F64) {
  glow = pen.create_radial_gradient(at.x, at.y, 0, at.x, at.y, radius)
  glow.add_color_stop(0, "rgb({color} / {opacity})")
  glow.add_color_stop(1, "rgb({color} / 0)")
  pen.fill_style = glow
  fill_circle(pen, at, radius)
}

fn paint_shine(pen: Pen) {
  pen.fill_style = "rgb(255 255 255 / 0.88)"
  pen.begin_path()
  pen.ellipse(-0.4, -0.48, 0.19, 0.09, -0.7, 0, tau)
  pen.fill()
}

// It starts as a six-sided plate, and `arms` is how far its branches have grown, from 0 to 1.
pub fn paint_snow(pen: Pen, seed: Int, arms: F64, turn: F64, pixels: F64) {
  pen.rotate(turn)
  plate = blend(1.0, 0.18 + 0.2 * chance(seed, 20), arms)
  pen.line_cap = :round
  pen.line_join = :round
  pen.stroke_style = "rgb(236 246 255 / 0.92)"
  pen.fill_style = "rgb(190 220 255 / 0.33)"
  pen.line_width = max(0.025, 0.8 / pixels)
  for size in [plate, plate * 0.42] {
    trace(pen, List.filled_by(7, corner => polar(F64(corner) * pi / 3.0, size)))
    pen.fill()
    pen.stroke()
  }

  pen.stroke_style = "rgb(236 246 255 / {blend(0.25, 0.92, arms).to_fixed(2)})"
  pen.begin_path()
  for arm in 0..6 { trace_arm(pen, seed, F64(arm) * pi / 3.0, plate) }
  pen.stroke()
  pen.stroke_style = "rgb(190 220 255 / 0.3)"
  pen.line_width = 0.01 + 0.09 * arms
  pen.stroke()
}

fn trace_arm(pen: Pen, seed: Int, angle: F64, plate: F64) {
  (root, tip) = (polar(angle, 0.1), polar(angle, 1.0))
  pen.move_to(root.x, root.y)
  pen.line_to(tip.x, tip.y)
  for branch in 0..4 {
    along = blend(plate, 1.0, (F64(branch) + 0.7) / 4.4)
    length = min(along * 0.62, (1.0 - along) * 1.1) * blend(0.35, 1.0, chance(seed, 21 + branch))
    fork = polar(angle, along)
    (left, right) = (fork + polar(angle - pi / 3.0, length), fork + polar(angle + pi / 3.0, length))
    pen.move_to(left.x, left.y)
    pen.line_to(fork.x, fork.y)
    pen.line_to(right.x, right.y)
  }
}

// Graupel is a heap of frozen droplets. More of them are drawn when there's room to see them.
pub fn paint_graupel(pen: Pen, seed: Int, turn: F64, pixels: F64) {
  pen.fill_style = "#7f86b4"
  fill_circle(pen, Point {}, 0.86)
  beads = (pixels * 2.0).to_int_clamped(16, 150)
  size = 1.45 / F64(beads).sqrt()
  for bead in reverse 0..beads {
    // Stepping by the golden angle spreads them evenly, and the sine crowds them round a ball.
    out = (((F64(bead) + 0.5) / F64(beads)).sqrt() * 1.35).sin() * (1.0 - size * 0.8)
    at = polar(F64(bead) * 2.39996 + turn + chance(seed, bead) * 0.25, out)
    light = 84.0 - 13.0 * (at.x + at.y) + 7.0 * chance(seed, bead + 200)
    pen.fill_style = "hsl(245 45% {min(light, 98.0).to_fixed(0)}%)"
    fill_circle(pen, at, size * blend(0.7, 1.15, chance(seed, bead + 400)))
  }
}

// A hailstone's outline. The same lumps carry through all its layers, and grow toward the outside.
pub fn outline(seed: Int, radius: F64, lumpiness: F64, turn: F64 = 0.0) -> List<Point> {
  phases = List.filled_by(4, wave => chance(seed, 30 + wave) * tau)
  List.filled_by(91, step => {
    angle = F64(step) / 90.0 * tau
    lumps = 0.4 * (2.0 * angle + phases[0]).sin()
      + 0.35 * (5.0 * angle + phases[1]).sin()
      + 0.3 * (4.0 * angle + phases[2]).sin().abs()
      + 0.12 * (11.0 * angle + phases[3]).sin()
      - 0.2
    polar(angle + turn, radius * (1.0 + lumpiness * lumps))
  })
}

// Under a glaze of clear ice, the milky layers show through.
pub fn paint_stone(pen: Pen, seed: Int, is_glazed: Bool, lumpiness: F64, turn: F64) {
  ice = pen.create_radial_gradient(-0.35, -0.4, 0.05, 0, 0, 1.08)
  ice.add_color_stop(0, if is_glazed { "#d5e8fa" } else { "#ffffff" })
  ice.add_color_stop(0.6, if is_glazed { "#6f9ccc" } else { "#dbe4f2" })
  ice.add_color_stop(1, if is_glazed { "#3a5c94" } else { "#8595ba" })
  pen.fill_style = ice
  trace(pen, outline(seed, 1.0, lumpiness, turn))
  pen.fill()
  pen.stroke_style = "rgb(225 240 255 / 0.75)"
  pen.line_width = 0.016
  pen.stroke()
  if is_glazed { paint_glow(pen, Point {}, 0.8, "245 250 255", 0.8) }
  paint_knobs(pen, seed, turn)
  if is_glazed { paint_shine(pen) }
}

// Each knob is lit on its upper left and shaded on its lower right.
fn paint_knobs(pen: Pen, seed: Int, turn: F64) {
  for knob in 0..12 {
    out = 0.72 * ((F64(knob) + 0.5) / 12.0).sqrt()
    at = polar(F64(knob) * 2.39996 + chance(seed, 60 + knob) + turn, out)
    size = (0.93 - out) * blend(0.45, 0.95, chance(seed, 40 + knob))
    paint_glow(pen, at + Point { x: 0.05, y: 0.06 }, size, "60 84 140", 0.2)
    paint_glow(pen, at - Point { x: 0.04, y: 0.05 }, size * 0.8, "255 255 255", 0.42)
  }
}
