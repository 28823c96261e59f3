// Specks as they're seen from far off: a dot for each, colored by what it is.
import browser
import ../rules/body { Form }
import ../rules/camera { Camera }
import ../rules/curves { ramp }
import ../rules/storm
import ../rules/world { World }
import ./pen { Pen, fill_circle }

pub table color_of(form: Form) -> Literal {
  :droplet  => "#9fdcff"
  :raindrop => "#5b9bff"
  :snow     => "#ffffff"
  :graupel  => "#dcb4ff"
  :hail     => "#ffe680"
}

table dot_radius(form: Form) -> F64 {
  :droplet  => 1.3
  :raindrop => 1.7
  :snow     => 1.2
  :graupel  => 1.8
  :hail     => 2.5
}

pub fn paint_swarm(pen: Pen, camera: Camera, world: World) {
  strength = ramp(camera.span, 1_500.0, 4_000.0)
  if strength == 0.0 { return }
  size = (camera.pixels_per_meter() * 26.0).sqrt().clamp(0.75, 1.7)
  for speck in world.swarm.specks {
    at = speck.position(world.tick_share)
    pixel = camera.to_screen(at)
    if not camera.shows(pixel, 5.0) { continue }

    // Snow that's leaving the slice fades out, so that it doesn't seem to meet a wall.
    pen.global_alpha = strength * ramp(min(at.x, storm.width - at.x), 0.0, 4_000.0)
    pen.fill_style = color_of(speck.body.form())
    fill_circle(pen, pixel, dot_radius(speck.body.form()) * size)
  }

  pen.global_alpha = 1
}
