// Paints one frame of the main view, from back to front.
import ../rules/sights { sights }
import ../rules/visit { Visit }
import ./ground { paint_ground }
import ./pen { Pen }
import ./sky { Scenery, immersion, paint_mist, paint_sky }
import ./specks { paint_sight }
import ./wind { paint_freezing_level, paint_heights, paint_wind }

pub fn paint_scene(pen: Pen, visit: Visit, scenery: Scenery?) {
  camera = visit.camera
  if immersion(camera) < 1.0 { paint_sky(pen, camera, scenery) }
  paint_mist(pen, camera, scenery, visit.world.carried)
  if scenery is some(ready) { paint_wind(pen, camera, ready.streaks, visit.world.clock) }
  paint_freezing_level(pen, camera)
  for sight in sights(visit.world, camera) { paint_sight(pen, sight, visit.world.clock) }
  paint_ground(pen, camera)
  paint_heights(pen, camera)
}
