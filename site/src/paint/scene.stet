// Paints one frame of the main view, from back to front.
import ../rules/point { Point }
import ../rules/visit { Visit }
import ./ground { paint_ground }
import ./pen { Pen }
import ./sky { Images, immersion, paint_mist, paint_sky }

pub fn paint_scene(pen: Pen, visit: Visit, images: Images?) {
  camera = visit.camera
  if immersion(camera) < 1.0 { paint_sky(pen, camera, images) }
  paint_mist(pen, camera, images, Point {})
  paint_ground(pen, camera)
}
