// The two maps of the whole storm: the small one on the picture, and the route beside a cut stone.
import browser
import ../rules/journey { Journey, Waypoint }
import ../rules/point { Point }
import ../rules/storm { Season, Storm, height, width }
import ../rules/visit { Visit }
import ./color { amber }
import ./followed { paint_path }
import ./pen { Pen, dashed, fill_circle, fit, stroke_circle, trace }
import ./sky { Scenery }

// The rest of the map's height is a strip of ground.
const sky_share = 0.96

const marker_ink = amber.css()

// A speck's path, and how boldly to draw it.
data Track { path: [Waypoint], borrowed_until: Int?, line_width: F64, opacity: F64 = 1.0 }

// Marks the followed speck at the end of its trail, or else where the camera is.
pub fn paint_small_map(pen: Pen, visit: Visit, scenery: Scenery?) {
  size = fit(pen)
  world = visit.world
  trail = world.trail()
  track = Track { path: trail, borrowed_until: world.journey?.borrowed_until(), line_width: 1.4 }
  paint_map(pen, size, world.storm, scenery, track)
  paint_marker(pen, on_map(world.followed_position() else visit.camera.center, size))
}

// Marks the stretch on which the stage that's shown grew, and dims the rest of the path.
pub fn paint_route(pen: Pen, journey: Journey, shown: Size?, scenery: Scenery?) {
  size = fit(pen)
  paint_map(pen, size, journey.speck.storm, scenery, Track {
    path: journey.path,
    borrowed_until: journey.borrowed_until(),
    line_width: 1.8,
    opacity: if shown is none { 1.0 } else { 0.45 },
  })

  (borrowed, own) = journey.parts_of(shown else return)
  pen.stroke_style = marker_ink
  pen.line_width = 4
  trace(pen, borrowed.map(at => on_map(at, size)))
  dashed(pen, () => pen.stroke())
  trace(pen, own.map(at => on_map(at, size)))
  pen.stroke()
  if (borrowed.first() else own.first()) is some(start) { paint_marker(pen, on_map(start, size)) }
}

fn paint_map(pen: Pen, size: Point, storm: Storm, scenery: Scenery?, track: Track) {
  paint_backdrop(pen, size, storm, scenery)
  pen.line_width = track.line_width
  pen.global_alpha = track.opacity
  paint_path(pen, track.path, track.borrowed_until, at => on_map(at, size))
  pen.global_alpha = 1
}

// `size` is the map's, in pixels. It should have about the slice's own proportions.
fn on_map(at: Point, size: Point) -> Point {
  Point { x: at.x / width * size.x, y: (1.0 - at.y / height) * sky_share * size.y }
}

table ground_color(season: Season) -> Literal {
  :winter => "#b0c4e0"
  :spring => "#2f6034"
  :summer => "#1d3631"
}

fn paint_backdrop(pen: Pen, size: Point, storm: Storm, scenery: Scenery?) {
  ground = on_map(Point {}, size).y
  pen.fill_style = "#14213f"
  pen.fill_rect(0, 0, size.x, size.y)
  pen.global_alpha = 0.6
  if scenery is some(ready) {
    pen.draw_image(ready.cloud(storm.season), 0, 0, size.x, ground)
  }

  pen.global_alpha = 1
  pen.fill_style = ground_color(storm.season)
  pen.fill_rect(0, ground, size.x, size.y)

  pen.stroke_style = "rgb(205 236 255 / 0.55)"
  pen.line_width = 1
  pen.set_line_dash([3.0, 3.0])
  for line in storm.freezing_lines(0.0, width, 40) {
    trace(pen, line.map(at => on_map(at, size)))
    pen.stroke()
  }

  pen.set_line_dash(List<F64>())
}

fn paint_marker(pen: Pen, pixel: Point) {
  pen.fill_style = marker_ink
  fill_circle(pen, pixel, 3.0)
  pen.stroke_style = marker_ink
  pen.line_width = 1.2
  stroke_circle(pen, pixel, 7.0)
}
