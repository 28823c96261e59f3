// A small picture of the whole storm, on which to show a place or a path.
import browser
import ../rules/point { Point }
import ../rules/storm { Season, Storm, height, width }
import ./pen { Pen, fill_circle, stroke_circle, trace }
import ./sky { Scenery }

// The rest of the map's height is a strip of ground.
const sky_share = 0.96

// `size` is the map's, in pixels. It should have about the slice's own proportions.
pub fn on_map(at: Point, size: Point) -> Point {
  Point { x: at.x / width * size.x, y: (1.0 - at.y / height) * sky_share * size.y }
}

table ground_color(season: Season) -> Literal {
  :winter => "#b0c4e0"
  :spring => "#2f6034"
  :summer => "#1d3631"
}

pub fn paint_map(pen: Pen, size: Point, storm: Storm, scenery: Scenery?) {
  ground = on_map(Point {}, size).y
  pen.fill_style = "#14213f"
  pen.fill_rect(0, 0, size.x, size.y)
  pen.global_alpha = 0.6
  if scenery is some(ready) {
    pen.draw_image(ready.cloud(storm.season), 0, 0, size.x, ground)
  }

  pen.global_alpha = 1
  pen.fill_style = ground_color(storm.season)
  pen.fill_rect(0, ground, size.x, size.y)

  pen.stroke_style = "rgb(205 236 255 / 0.55)"
  pen.line_width = 1
  pen.set_line_dash([3.0, 3.0])
  for line in storm.freezing_lines(0.0, width, 40) {
    trace(pen, line.map(at => on_map(at, size)))
    pen.stroke()
  }

  pen.set_line_dash(List<F64>())
}

pub fn paint_marker(pen: Pen, pixel: Point) {
  pen.fill_style = "#ffb870"
  fill_circle(pen, pixel, 3.0)
  pen.stroke_style = "#ffb870"
  pen.line_width = 1.2
  stroke_circle(pen, pixel, 7.0)
}
