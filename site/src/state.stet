// What the page knows, and the ways in which it can change.
import browser
import worker
import extra/gestures { Motion }
import ./paint/pen { to_image }
import ./paint/portrait
import ./paint/sky { Scenery }
import ./paint/wind { trace_streaks }
import ./rules/census { Census }
import ./rules/point { Point }
import ./rules/swarm { Swarm }
import ./rules/visit { Visit }
import ./rules/world { World }

const swarm_size = 700
const census_size = 300

pub var visit = Visit(World {}, Point { x: 1000.0, y: 800.0 })

// This is none for the moment that it takes to paint the cloud.
pub var scenery: Scenery? = none

task paint_cloud {
  (cloud, mist) = await worker.run(() => (portrait.storm_cloud(), portrait.mist())) else return
  @scenery = Scenery { cloud: to_image(cloud), mist: to_image(mist), streaks: trace_streaks() }
}

task fill_with_specks {
  (swarm, census) = await worker.run(() => (Swarm(swarm_size), Census(census_size))) else return
  @visit.populate(swarm, census)
}

pub fn pass(seconds: F64, size: Point) {
  if size != @visit.camera.size { @visit.resize(size) }
  @visit.pass(seconds, glides: not Window.matches_media("(prefers-reduced-motion: reduce)"))
}

pub fn move(motion: Motion) {
  to = Point { x: motion.x, y: motion.y }
  @visit.gesture(to - Point { x: motion.dx, y: motion.dy }, to, motion.scale)
}
