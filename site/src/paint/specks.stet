// Paints specks: as colored dots from far off, and in their own shapes once they're large enough.
import browser
import ../rules/body { Body, Form }
import ../rules/curves { chance, ramp }
import ../rules/ice { Texture }
import ../rules/point { Point }
import ../rules/sights { Sight }
import ./pen { Pen, fill_circle }
import ./shapes { paint_drop, paint_graupel, paint_snow, paint_stone }

pub table color_of(form: Form) -> Literal {
  :droplet  => "#9fdcff"
  :raindrop => "#5b9bff"
  :snow     => "#ffffff"
  :graupel  => "#dcb4ff"
  :hail     => "#ffe680"
}

pub fn paint_sight(pen: Pen, sight: Sight, clock: F64) {
  detail = ramp(sight.radius, 3.4, 5.0)
  if detail < 1.0 {
    pen.global_alpha = sight.opacity * (1.0 - detail)
    pen.fill_style = color_of(sight.form)
    fill_circle(pen, sight.pixel, sight.radius)
  }

  if detail > 0.0 {
    pen.global_alpha = sight.opacity * detail
    begin_at(pen, sight.pixel, sight.radius)
    look = Look { seed: sight.seed, true_radius: sight.true_radius, pixels: sight.radius, clock }
    paint_form(pen, sight.form, look)
    pen.restore()
  }

  pen.global_alpha = 1
}

// Paints a speck whose ice is known, with any meltwater around it.
pub fn paint_body(pen: Pen, body: Body, seed: Int, pixel: Point, radius: F64, clock: F64) {
  look = Look { seed, true_radius: body.radius(), pixels: radius, clock }
  begin_at(pen, pixel, radius)
  if body.ice.layers.last() is some(outer) {
    share = F64(body.ice.radius) / 1e6 / body.radius()
    pen.save()
    pen.scale(share, share)
    form = ice_form(body, outer.texture)
    if outer.texture == :frozen_drop or (outer.texture == :refrozen and form == :graupel) {
      paint_stone(pen, seed, true, 0.0, look.turn())
    } else {
      paint_form(pen, form, Look { ..look, is_glazed: outer.texture.is_glaze() })
    }

    pen.restore()
    pen.global_alpha = ramp(share, 1.0, 0.85)
    paint_drop(pen)
  } else {
    paint_form(pen, body.form(), look)
  }

  pen.restore()
}

// The last of the ice inside a raindrop is still drawn as ice.
fn ice_form(body: Body, outer: Texture) -> Form {
  if body.form() is not :droplet | :raindrop { return body.form() }
  if outer == :frost { :snow } else { :graupel }
}

data Look { seed: Int, true_radius: F64, pixels: F64, clock: F64, is_glazed: Bool = false }

fn Look.turn(self) -> F64 {
  chance(@seed, 50) * 6.0 + @clock * (chance(@seed, 51) - 0.5) * 0.9
}

fn begin_at(pen: Pen, pixel: Point, radius: F64) {
  pen.save()
  pen.translate(pixel.x, pixel.y)
  pen.scale(radius, radius)
}

fn paint_form(pen: Pen, form: Form, look: Look) {
  match form {
    :droplet | :raindrop => {
      // The air flattens a large drop into a bun, and makes it wobble.
      squash = ramp(look.true_radius, 0.3, 2.5) * (0.14 + 0.025 * (look.clock * 7.0).sin())
      pen.scale(1.0 + squash, 1.0 - squash)
      paint_drop(pen)
    }
    :snow =>
      paint_snow(pen, look.seed, ramp(look.true_radius, 0.09, 0.28), look.turn(), look.pixels)
    :graupel => paint_graupel(pen, look.seed, look.turn(), look.pixels)
    :hail => paint_stone(pen, look.seed, look.is_glazed, 0.08, look.turn())
  }
}
