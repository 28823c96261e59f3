// Paints one frame of the main view, from back to front.
import ../rules/point { Point }
import ../rules/visit { Visit }
import ./dots { paint_swarm }
import ./ground { paint_ground }
import ./pen { Pen }
import ./sky { Images, immersion, paint_mist, paint_sky }
import ./wind { paint_freezing_level, paint_heights, paint_wind }

pub fn paint_scene(pen: Pen, visit: Visit, images: Images?) {
  camera = visit.camera
  if immersion(camera) < 1.0 { paint_sky(pen, camera, images) }
  paint_mist(pen, camera, images, Point {})
  paint_wind(pen, camera, visit.world.clock)
  paint_freezing_level(pen, camera)
  paint_swarm(pen, camera, visit.world)
  paint_ground(pen, camera)
  paint_heights(pen, camera)
}
