// Paints one frame of the picture, from back to front.
import ../rules/point { Point }
import ../rules/sights { sight_at, sights }
import ../rules/visit { Visit }
import ./followed { paint_brackets, paint_followed, paint_trail }
import ./ground { paint_ground }
import ./pen { Pen }
import ./season { palette_of }
import ./sky { Scenery, immersion, paint_mist, paint_sky }
import ./specks { paint_sight }
import ./wind { Streak, paint_freezing_level, paint_heights, paint_wind }

pub fn paint_scene(pen: Pen, visit: Visit, scenery: Scenery?, streaks: [Streak], pointer: Point?) {
  camera = visit.camera
  world = visit.world
  season = world.storm.season
  if immersion(camera) < 1.0 { paint_sky(pen, camera, season, scenery) }
  paint_mist(pen, camera, season, scenery, world.carried)
  if scenery is not none { paint_wind(pen, camera, streaks, world.clock) }
  paint_freezing_level(pen, camera, world.storm)

  specks = sights(world, camera)
  for sight in specks { paint_sight(pen, sight, world.clock) }
  paint_ground(pen, camera, palette_of(season))
  paint_heights(pen, camera)

  if world.journey is not none {
    paint_trail(pen, camera, world)
    paint_followed(pen, camera, world)
  } else if pointer is some(pixel) and sight_at(specks, pixel) is some(target) {
    paint_brackets(pen, target.pixel, target.radius * 1.2 + 6.0)
  }
}
