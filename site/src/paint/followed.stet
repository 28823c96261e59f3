// The speck that's being followed, and the trail behind it.
import browser
import math { pi }
import ../rules/appearance { appearance_of }
import ../rules/camera { Camera }
import ../rules/curves { ramp }
import ../rules/journey { Waypoint }
import ../rules/point { Point }
import ../rules/rates { tick_seconds }
import ../rules/speck { Speck }
import ../rules/world { World }
import ./color { amber }
import ./pen { Pen, dashed, stroke_circle }
import ./specks { color_of, paint_speck }

const smallest_radius = 6.0
const bracket_ink = amber.css(0.9)

// A borrowed past is dashed, up to the point where the speck was met. After going back, the
// path may not have got that far.
pub fn paint_path(pen: Pen, path: [Waypoint], borrowed_until: Int?, to_pixel: fn(Point) -> Point) {
  if path.is_empty() { return }
  met = min((borrowed_until else 0) / tick_seconds, path.size - 1)
  if met > 0 {
    dashed(pen, () => paint_stretches(pen, path[..=met], to_pixel))
  }

  paint_stretches(pen, path[met..], to_pixel)
}

// Each stretch has the color of what the speck was then.
fn paint_stretches(pen: Pen, path: [Waypoint], to_pixel: fn(Point) -> Point) {
  var form = path.first()?.form else return
  pen.line_cap = :round
  pen.line_join = :round
  pen.begin_path()
  for waypoint in path {
    pixel = to_pixel(waypoint.at)
    pen.line_to(pixel.x, pixel.y)
    if waypoint.form == form { continue }
    pen.stroke_style = color_of(form)
    pen.stroke()
    pen.begin_path()
    pen.move_to(pixel.x, pixel.y)
    form = waypoint.form
  }

  pen.stroke_style = color_of(form)
  pen.stroke()
}

pub fn paint_trail(pen: Pen, camera: Camera, world: World) {
  strength = ramp(camera.span, 600.0, 2_500.0)
  if strength == 0.0 { return }
  pen.global_alpha = strength
  pen.line_width = 2.2
  paint_path(pen, world.trail(), world.journey?.borrowed_until(), at => camera.to_screen(at))
  pen.global_alpha = 1
}

pub fn paint_followed(pen: Pen, camera: Camera, world: World) {
  journey = world.journey else return
  speck = journey.speck
  radius = max(smallest_radius, speck.body.radius() / 1000.0 * camera.pixels_per_meter())
  var pixel = camera.to_screen(speck.position(world.tick_share))

  // It rests on the ground, and stops tumbling once it's there.
  pixel.y = min(pixel.y, camera.to_screen(Point {}).y - radius * 0.85)
  clock = if speck.fate?.is_landing() == true { 0.0 } else { world.clock }
  if not speck.body.is_gone() {
    paint_speck(pen, appearance_of(speck.body), journey.seed(), pixel, radius, clock)
  }

  paint_freezing_flash(pen, speck, pixel, radius)
  paint_brackets(pen, pixel, radius * 1.2 + 8.0)
}

// Freezing takes a single tick, so a ring spreads out to mark the moment.
fn paint_freezing_flash(pen: Pen, speck: Speck, pixel: Point, radius: F64) {
  frozen =
    speck.body.ice.stages.last_where(stage => stage.texture is :frozen_drop | :refrozen) else return
  progress = F64(speck.seconds() - frozen.from.second) / 36.0
  if progress >= 1.0 { return }
  pen.stroke_style = "rgb(225 245 255 / {(1.0 - progress).to_fixed(2)})"
  pen.line_width = 3
  stroke_circle(pen, pixel, radius + progress * (radius * 2.0 + 30.0))
}

// Four arcs round a speck, like a lens's focus marks.
pub fn paint_brackets(pen: Pen, pixel: Point, radius: F64) {
  pen.stroke_style = bracket_ink
  pen.line_width = 1.6
  half_arc = min(0.5, 14.0 / radius)
  for corner in 0..4 {
    angle = (F64(corner) + 0.5) * pi / 2.0
    pen.begin_path()
    pen.arc(pixel.x, pixel.y, radius, angle - half_arc, angle + half_arc)
    pen.stroke()
  }
}
