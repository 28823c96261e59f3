// Paints specks: as colored dots from far off, and in their own shapes once they're large enough.
import browser
import ../rules/appearance { Appearance }
import ../rules/body { Form }
import ../rules/curves { chance, ramp }
import ../rules/point { Point }
import ../rules/sights { Sight }
import ./pen { Pen, fill_circle }
import ./shapes { paint_drop, paint_graupel, paint_snow, paint_stone }

pub table color_of(form: Form) -> Literal {
  :droplet  => "#9fdcff"
  :raindrop => "#5b9bff"
  :snow     => "#ffffff"
  :graupel  => "#dcb4ff"
  :hail     => "#ffe680"
}

pub fn paint_sight(pen: Pen, sight: Sight, clock: F64) {
  detail = ramp(sight.radius, 3.4, 5.0)
  if detail < 1.0 {
    pen.global_alpha = sight.opacity * (1.0 - detail)
    pen.fill_style = color_of(sight.appearance.form)
    fill_circle(pen, sight.pixel, sight.radius)
  }

  if detail > 0.0 {
    pen.global_alpha = sight.opacity * detail
    paint_speck(pen, sight.appearance, sight.seed, sight.pixel, sight.radius, clock)
  }

  pen.global_alpha = 1
}

// Paints a speck in its own shape, with any meltwater around its ice.
pub fn paint_speck(pen: Pen, speck: Appearance, seed: Int, pixel: Point, radius: F64, clock: F64) {
  look = Look { seed, true_radius: speck.radius, pixels: radius, clock }
  begin_at(pen, pixel, radius)
  if speck.ice is some(ice) {
    pen.save()
    pen.scale(ice.share, ice.share)
    if ice.surface == :frozen_drop or (ice.surface == :refrozen and ice.form == :graupel) {
      paint_stone(pen, seed, true, 0.0, look.turn())
    } else {
      paint_form(pen, ice.form, Look { ..look, is_glazed: ice.surface.is_glaze() })
    }

    pen.restore()
    if ice.share < 1.0 {
      pen.global_alpha *= ramp(ice.share, 1.0, 0.85)
      paint_drop(pen)
    }
  } else {
    paint_form(pen, speck.form, look)
  }

  pen.restore()
}

data Look { seed: Int, true_radius: F64, pixels: F64, clock: F64, is_glazed: Bool = false }

fn Look.turn(self) -> F64 {
  chance(@seed, 50) * 6.0 + @clock * (chance(@seed, 51) - 0.5) * 0.9
}

fn begin_at(pen: Pen, pixel: Point, radius: F64) {
  pen.save()
  pen.translate(pixel.x, pixel.y)
  pen.scale(radius, radius)
}

fn paint_form(pen: Pen, form: Form, look: Look) {
  match form {
    :droplet | :raindrop => {
      // The air flattens a large drop into a bun, and makes it wobble.
      squash = ramp(look.true_radius, 0.3, 2.5) * (0.14 + 0.025 * (look.clock * 7.0).sin())
      pen.scale(1.0 + squash, 1.0 - squash)
      paint_drop(pen)
    }
    :snow =>
      paint_snow(pen, look.seed, ramp(look.true_radius, 0.09, 0.28), look.turn(), look.pixels)
    :graupel => paint_graupel(pen, look.seed, look.turn(), look.pixels)
    :hail => paint_stone(pen, look.seed, look.is_glazed, 0.08, look.turn())
  }
}
