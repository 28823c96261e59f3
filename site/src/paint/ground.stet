// The land under the storm, from a skyline of hills down to blades of grass.
import browser
import ../rules/camera { Camera }
import ../rules/curves { chance, hill, ramp, wander }
import ../rules/point { Point }
import ./pen { Pen, trace }
import ./season { Palette }

pub fn paint_ground(pen: Pen, camera: Camera, palette: Palette) {
  horizon = camera.to_screen(Point {}).y
  if horizon > camera.size.y * 2.0 { return }
  paint_hills(pen, camera, palette, horizon)
  for height in [40.0, 2.0, 0.03] { paint_plants(pen, camera, palette, horizon, height) }

  soil = pen.create_linear_gradient(0, horizon, 0, horizon + 140.0)
  soil.add_color_stop(0, palette.ground.css())
  soil.add_color_stop(1, "#090f18")
  pen.fill_style = soil
  pen.fill_rect(0, horizon, camera.size.x, camera.size.y)
}

fn paint_hills(pen: Pen, camera: Camera, palette: Palette, horizon: F64) {
  skyline = List.filled_by(121, step => {
    x = F64(step) / 120.0 * camera.size.x
    east = camera.to_world(Point { x }).x
    height = 170.0 + 110.0 * wander(1, east / 2_600.0) + 40.0 * wander(2, east / 700.0)
    Point { x, y: max(0.0, horizon - height * camera.pixels_per_meter()) }
  })

  trace(pen, skyline + [Point { x: camera.size.x, y: horizon }, Point { y: horizon }])
  pen.fill_style = palette.hills.css(0.8 * ramp(camera.span, 500.0, 4_000.0))
  pen.fill()
}

// Spruces, corn and grass are all spikes, and each shows only at the zooms that suit its height.
fn paint_plants(pen: Pen, camera: Camera, palette: Palette, horizon: F64, height: F64) {
  tall = height * camera.pixels_per_meter()
  opacity = min(1.0, 4.0 * hill(tall.log10(), 1.7, 1.4))
  if opacity == 0.0 { return }
  spacing = height / 5.0
  first = (camera.to_world(Point { x: -tall }).x / spacing).floor().to_int_clamped()
  last = (camera.to_world(Point { x: camera.size.x + tall }).x / spacing).to_int_clamped()
  (half_width, sway) = if height > 10.0 { (0.16, 0.0) } else { (0.04, 0.8) }
  pen.begin_path()
  for plant in first..=last {
    x = camera.to_screen(Point { x: (F64(plant) + chance(plant, 1)) * spacing }).x
    top = horizon - tall * (0.3 + 0.7 * chance(plant, 2))
    tip = x + tall * sway * (chance(plant, 3) - 0.5)
    pen.move_to(x - tall * half_width, horizon + 1.0)
    pen.quadratic_curve_to(x - tall * half_width / 2.0, (horizon + top) / 2.0, tip, top)
    pen.quadratic_curve_to(
      x + tall * half_width / 2.0,
      (horizon + top) / 2.0,
      x + tall * half_width,
      horizon + 1.0,
    )
  }

  pen.fill_style = if height > 10.0 {
    palette.trees.css(opacity)
  } else {
    palette.grass.css(opacity)
  }

  pen.fill()
}
