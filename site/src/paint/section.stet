// A hailstone's cut face. These draw at the origin, with the stone's radius as 1.
import browser
import math { tau }
import ../rules/curves { blend, chance }
import ../rules/ice { Texture }
import ../rules/point { Point }
import ../rules/rings { Ring }
import ./color { amber }
import ./pen { Pen, trace }
import ./shapes { outline, paint_stone, polar }

const lumpiness = 0.08

// Against a dark cloth, clear ice looks dark and ice that's full of air looks white.
pub table color_of(texture: Texture) -> Literal {
  :frozen_drop => "#6fd0ea"
  :frost       => "#c3b8f0"
  :cloudy      => "#e6edf7"
  :clear       => "#2c5288"
  :refrozen    => "#4fc79f"
}

pub fn paint_face(pen: Pen, seed: Int, rings: [Ring], shown: Size?) {
  whole = F64(rings.last()?.outer else return)
  pen.line_join = :round
  for at, ring in reverse rings {
    (inner, outer) = (F64(ring.inner) / whole, F64(ring.outer) / whole)
    trace(pen, outline(seed, outer, lumpiness))
    pen.fill_style = color_of(ring.texture)
    pen.fill()

    // The edge tells two layers of the same ice apart. Only clear ice is dark enough to show a
    // pale one.
    needs_seam = rings.get(at + 1)?.texture == ring.texture and ring.texture != :clear
    pen.stroke_style = if needs_seam { "#2c3566" } else { "rgb(150 185 230 / 0.9)" }
    pen.line_width = if needs_seam { 0.008 } else { 0.005 }
    pen.stroke()
    pen.save()
    pen.clip()
    paint_grain(pen, seed + ring.stage, ring.texture, inner, outer)
    pen.restore()
  }

  paint_sheen(pen, seed)
  if rings.first_where(ring => ring.stage == shown) is some(ring) {
    paint_highlight(pen, seed, F64(ring.inner) / whole, F64(ring.outer) / whole)
  }
}

// Clear ice has long crystals that run outward, and the rest is peppered with bubbles.
fn paint_grain(pen: Pen, seed: Int, texture: Texture, inner: F64, outer: F64) {
  area = outer * outer - inner * inner
  pen.begin_path()
  for mark in 0..(area * if texture == :clear { 260.0 } else { 2_600.0 }).to_int_clamped(8) {
    angle = chance(seed, mark * 3) * tau
    out = blend(inner * 0.95, outer * 1.05, chance(seed, mark * 3 + 1))
    size = chance(seed, mark * 3 + 2)
    at = polar(angle, out)
    if texture == :clear {
      end = polar(angle + (size - 0.5) * 0.03, out + (outer - inner) * size * 0.5)
      pen.move_to(at.x, at.y)
      pen.line_to(end.x, end.y)
    } else {
      pen.move_to(at.x + 0.002 + size * size * 0.006, at.y)
      pen.arc(at.x, at.y, 0.002 + size * size * 0.006, 0, tau)
    }
  }

  pen.stroke_style = if texture == :clear {
    "rgb(170 210 255 / 0.25)"
  } else {
    "rgb(90 120 175 / 0.3)"
  }

  pen.line_width = 0.004
  pen.stroke()
}

fn paint_sheen(pen: Pen, seed: Int) {
  sheen = pen.create_linear_gradient(-0.8, -0.9, 0.8, 0.9)
  sheen.add_color_stop(0, "rgb(200 230 255 / 0.34)")
  sheen.add_color_stop(0.45, "rgb(200 230 255 / 0)")
  sheen.add_color_stop(0.6, "rgb(5 15 50 / 0)")
  sheen.add_color_stop(1, "rgb(5 15 50 / 0.3)")
  trace(pen, outline(seed, 1.0, lumpiness))
  pen.fill_style = sheen
  pen.fill()
  pen.stroke_style = "rgb(215 235 255 / 0.9)"
  pen.line_width = 0.01
  pen.stroke()
}

fn paint_highlight(pen: Pen, seed: Int, inner: F64, outer: F64) {
  edges = [outline(seed, outer, lumpiness), outline(seed, inner, lumpiness)]
  trace(pen, edges[0] + edges[1].reversed())
  pen.fill_style = amber.css(0.45)
  pen.fill()
  pen.stroke_style = amber.css()
  pen.line_width = 0.012
  for edge in edges {
    trace(pen, edge)
    pen.stroke()
  }
}

// The near half of the stone, which splits and swings open like two doors as `opened` goes to 1.
pub fn paint_shell(pen: Pen, seed: Int, is_glazed: Bool, opened: F64) {
  if opened >= 1.0 { return }
  for side in [-1.0, 1.0] {
    pen.save()
    pen.global_alpha = 1.0 - opened * opened
    pen.translate(side * opened * 1.05, 0)
    pen.scale(1.0 - opened, 1)
    pen.begin_path()
    pen.rect(0, -2, side * 2.0, 4)
    pen.clip()
    paint_stone(pen, seed, is_glazed, lumpiness, 0.0)
    pen.restore()
  }
}

// How far a point is from the center toward the lumpy surface, as a share of the way.
pub fn share_of_radius(seed: Int, at: Point) -> F64 {
  edge = outline(seed, 1.0, lumpiness)
  step = (at.y.atan2(at.x).floor_mod(tau) / tau * F64(edge.size - 1)).round()
  at.length() / edge[step.to_int_clamped(0, edge.size - 1)].length()
}
