// All that's behind the specks: the sky, the cloud, and close up, the mist inside it.
import browser
import ../rules/camera { Camera }
import ../rules/curves { hill, ramp }
import ../rules/point { Point }
import ../rules/storm { Season }
import ./color { Color, rgb }
import ./pen { Pen }
import ./season { Palette, palette_of }

// The parts of the picture that are worked out once. There's a cloud for each season, in order.
pub data Scenery { clouds: List<OffscreenCanvas>, mist: OffscreenCanvas }

pub fn Scenery.new(cloud: OffscreenCanvas, mist: OffscreenCanvas) -> Scenery {
  Scenery { clouds: Season.all.map(season => relit(cloud, palette_of(season))), mist }
}

pub fn Scenery.cloud(self, season: Season) -> OffscreenCanvas { @clouds[Int(season)] }

// The same shape and shading, in another light.
fn relit(cloud: OffscreenCanvas, palette: Palette) -> OffscreenCanvas {
  if palette.tint == 0.0 { return cloud }
  image = OffscreenCanvas(cloud.width, cloud.height)
  pen = image.get_context("2d") else panic("a new canvas has a 2D context")
  pen.draw_image(cloud, 0, 0)
  pen.global_composite_operation = :color
  pen.fill_style = palette.light.css(palette.tint)
  pen.fill_rect(0, 0, F64(cloud.width), F64(cloud.height))
  pen.global_composite_operation = :destination_in
  pen.draw_image(cloud, 0, 0)
  image
}

// The heights at which a palette gives the sky's color.
const sky_heights = [0.0, 1_300.0, 3_800.0, 9_000.0, 20_000.0]

// How far the view has gone from looking at the cloud, at 0, to being inside it, at 1.
pub fn immersion(camera: Camera) -> F64 { ramp(camera.span.log10(), 3.95, 2.8) }

pub fn paint_sky(pen: Pen, camera: Camera, season: Season, scenery: Scenery?) {
  top = camera.to_screen(Point { y: 20_000.0 }).y
  sky = pen.create_linear_gradient(0, camera.to_screen(Point {}).y, 0, top)
  for at, color in palette_of(season).sky {
    sky.add_color_stop(sky_heights[at] / 20_000.0, color.css())
  }

  pen.fill_style = sky
  pen.fill_rect(0, 0, camera.size.x, camera.size.y)

  cloud = scenery?.cloud(season) else return
  corner = camera.to_screen(Point { y: storm.height })
  size = Point { x: storm.width, y: storm.height } * camera.pixels_per_meter()
  pen.draw_image(cloud, corner.x, corner.y, size.x, size.y)
}

// `origin` is the point to which the mist is fixed.
pub fn paint_mist(pen: Pen, camera: Camera, season: Season, scenery: Scenery?, origin: Point) {
  strength = immersion(camera)
  if strength == 0.0 { return }
  palette = palette_of(season)
  color = haze_color(camera.center).mix(palette.light * 0.36, palette.tint * 0.6)
  haze = pen.create_linear_gradient(0, 0, camera.size.x * 0.4, camera.size.y)
  haze.add_color_stop(0, (color * 1.25).css(strength))
  haze.add_color_stop(1, (color * 0.55).css(strength))
  pen.fill_style = haze
  pen.fill_rect(0, 0, camera.size.x, camera.size.y)

  // Two sizes of mist show at a time, and each fades out as it grows, so the zoom never runs dry.
  mist = scenery?.mist else return
  thickness = 0.07 + 0.2 * ramp(storm.depth_in_cloud(camera.center), -300.0, 300.0)
  level = camera.span.log2() / 2.0
  for tile_level in [level.floor(), level.floor() + 1.0] {
    pen.global_alpha = strength * thickness * hill(level, tile_level, 1.0)
    tile(pen, camera, mist, origin, 2.0 * (4.0).pow(tile_level))
  }

  pen.global_alpha = 1
}

// It's dim and gray low in the cloud, and bluer toward the top and in the open.
fn haze_color(at: Point) -> Color {
  inside = rgb(30.0, 37.0, 58.0).mix(rgb(48.0, 62.0, 108.0), ramp(at.y, 1_000.0, 12_000.0))
  outside = rgb(62.0, 66.0, 92.0).mix(rgb(24.0, 48.0, 98.0), ramp(at.y, 0.0, 6_000.0))
  outside.mix(inside, ramp(storm.depth_in_cloud(at), -400.0, 400.0))
}

fn tile(pen: Pen, camera: Camera, image: OffscreenCanvas, origin: Point, meters: F64) {
  pattern = pen.create_pattern(image, "repeat") else return
  side = meters * camera.pixels_per_meter()
  anchor = camera.to_screen(origin)
  shift = Point { x: anchor.x.floor_mod(side), y: anchor.y.floor_mod(side) }
  scale = side / F64(image.width)
  pen.save()
  pen.translate(shift.x, shift.y)
  pen.scale(scale, scale)
  pen.fill_style = pattern
  pen.fill_rect(-shift.x / scale, -shift.y / scale, camera.size.x / scale, camera.size.y / scale)
  pen.restore()
}
