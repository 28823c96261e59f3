// The weather chart that's laid over the wide view: the wind, the freezing level and the heights.
import browser
import ../rules/camera { Camera }
import ../rules/curves { chance, hill, ramp }
import ../rules/point { Point }
import ../rules/storm { Storm, depth_in_cloud }
import ./color { Color, rgb }
import ./pen { Pen, label, trace }

const rising = rgb(255.0, 168.0, 92.0)
const sinking = rgb(72.0, 226.0, 204.0)
const level = rgb(190.0, 204.0, 232.0)
const frosty = rgb(205.0, 236.0, 255.0)

const streak_steps = 24
const arrow_steps = 8

// Where the wind would carry a feather. An arrow slides along each of these, over and over.
pub data Streak { points: List<Point>, color: Color, opacity: F64 }

pub fn trace_streaks(storm: Storm) -> List<Streak> {
  starts = List.filled_by(24 * 15, cell => Point {
    x: (F64(cell % 24) + chance(cell, 1)) * 1_000.0 + 1_500.0,
    y: (F64(cell / 24) + chance(cell, 2)) * 900.0,
  })

  starts.map(start => streak_from(storm, start)).filter(streak => streak.opacity > 0.05)
}

fn streak_from(storm: Storm, start: Point) -> Streak {
  var points: List<Point> = [start]
  for step in 0..streak_steps { points.push(points[step] + storm.wind(points[step]) * 6.0) }
  middle = points[streak_steps / 2]
  wind = storm.wind(middle)
  slope = ramp(wind.y.abs(), 1.0, 5.0)
  in_cloud = ramp(depth_in_cloud(middle), -2_500.0, 0.0)
  Streak {
    points,
    color: level.mix(if wind.y > 0.0 { rising } else { sinking }, slope),
    opacity: ramp(wind.length(), 3.0, 9.0) * (0.2 + 0.15 * in_cloud + 0.6 * slope),
  }
}

pub fn paint_wind(pen: Pen, camera: Camera, streaks: [Streak], clock: F64) {
  strength = ramp(camera.span, 1_500.0, 5_000.0)
  if strength == 0.0 { return }
  pen.line_width = (camera.pixels_per_meter() * 34.0).clamp(0.9, 2.2)
  pen.line_cap = :round
  pen.line_join = :round
  for index, streak in streaks {
    phase = (clock / 3.2 + chance(index, 3)).floor_mod(1.0)
    tail = phase * F64(streak_steps - arrow_steps)
    points = List.filled_by(5, i => camera.to_screen(streak.at(tail + F64(i * arrow_steps) / 4.0)))
    pen.stroke_style =
      streak.color.css(strength * streak.opacity * min(1.0, 2.0 * hill(phase, 0.5, 0.5)))
    paint_arrow(pen, points)
  }
}

fn Streak.at(self, step: F64) -> Point {
  before = step.floor().to_int_clamped(0, streak_steps - 1)
  @points[before].toward(@points[before + 1], step - F64(before))
}

fn paint_arrow(pen: Pen, points: [Point]) {
  [.., neck, tip] = points else return
  back = (neck - tip) * (pen.line_width * 3.0 / max(0.01, (neck - tip).length()))
  trace(pen, points)
  pen.move_to(tip.x + back.x - back.y * 0.6, tip.y + back.y + back.x * 0.6)
  pen.line_to(tip.x, tip.y)
  pen.line_to(tip.x + back.x + back.y * 0.6, tip.y + back.y - back.x * 0.6)
  pen.stroke()
}

pub fn paint_freezing_level(pen: Pen, camera: Camera, storm: Storm) {
  strength = ramp(camera.span, 100.0, 600.0)
  if strength == 0.0 { return }
  (west, east) = (camera.to_world(Point {}).x, camera.to_world(camera.size).x)
  lines = storm.freezing_lines(west, east, 60).map(line => line.map(at => camera.to_screen(at)))
  end = lines.last()?.last() else return
  pen.stroke_style = frosty.css(0.8 * strength)
  pen.line_width = 1.3
  pen.set_line_dash([6.0, 6.0])
  for line in lines {
    trace(pen, line)
    pen.stroke()
  }

  pen.set_line_dash(List<F64>())
  label(pen, "Freezing level, 0 °C", end - Point { x: 12.0, y: 12.0 }, frosty.css(strength), :right)
}

pub fn paint_heights(pen: Pen, camera: Camera) {
  ink = frosty.css(0.7 * ramp(camera.span, 1_000.0, 3_000.0))
  for kilometers in 2..=14 by 2 {
    y = camera.to_screen(Point { y: F64(kilometers) * 1_000.0 }).y
    is_crowded = camera.pixels_per_meter() < 0.025 and kilometers % 4 == 0
    if is_crowded or y < 0.0 or y > camera.size.y { continue }
    pen.fill_style = ink
    pen.fill_rect(0, y, 8, 1)
    label(pen, "{kilometers} km", Point { x: 12.0, y: y - 8.0 }, ink, :left)
  }
}
