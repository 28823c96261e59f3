import ./camera { looking_at }
import ./motes
import ./storm { opening_storm }
import ./story

const screen = Point { x: 1000.0, y: 800.0 }

fn riding(seed: Int) -> Visit {
  var visit = Visit(World {}, screen)
  visit.lock_onto(Journey.from_birth(opening_storm, seed))
  visit
}

fn Visit.watch(edit self, seconds: Int) {
  for _ in 0..seconds * 16 { @pass(1.0 / 16.0) }
}

type Look = wheel(i8) | drag(i8, i8) | slide(u8) | close_up | resize(u8) | wait

test "whatever the visitor does with the view, the journey is the same" (looks: List<Look>) {
  var busy = riding(3), idle = riding(3)
  for look in looks {
    match look {
      :wheel(turn) => busy.gesture(Point {}, Point {}, (F64(turn) / 10.0).exp())
      :drag(x, y) => busy.gesture(Point {}, Point { x: F64(x), y: F64(y) }, 1.0)
      :slide(depth) => busy.set_depth(F64(depth) / 255.0)
      :close_up => busy.zoom_to(:close_up)
      :resize(width) => busy.resize(Point { x: 300.0 + F64(width), y: 500.0 })
      :wait => {}
    }

    busy.pass(0.5)
    idle.pass(0.5)
  }

  expect busy.world == idle.world
}

test "the camera dives to a locked speck, and keeps it in the middle" {
  var visit = riding(3)
  visit.watch(6)
  expect visit.camera.span < 0.01
  expect (visit.camera.to_screen(visit.focus()) - visit.camera.middle()).length() < 1.0
}

test "the followed speck is on the screen from start to finish" (seed: u8, is_close: Bool) {
  var visit = riding(seed)
  if not is_close { visit.zoom_to(:stay) }
  while visit.world.journey?.is_over() == false {
    visit.pass(2.0)
    expect visit.camera.shows(visit.camera.to_screen(visit.focus()), 1.0)
  }
}

test "a gesture interrupts a flight" {
  var visit = Visit(World {}, screen)
  visit.fly_to(Point { x: 10_000.0, y: 6_000.0 }, 0.01)
  visit.watch(1)
  visit.gesture(Point {}, Point { x: 5.0 }, 1.0)
  before = copy visit.camera
  visit.watch(1)
  expect visit.camera == before
}

test "a crystal that gusts carry up from the cloud's top stays on the screen" {
  camera = looking_at(Point { x: 11_500.0, y: 13_250.0 }, 500.0, size: screen)
  crystal = motes.in_view(World {}, camera).first_where(mote => mote.seed == 1_458_784_454)
  var visit = Visit(World {}, screen)
  visit.lock_onto(crystal?.journey() else panic("it's in this close-up"))
  while visit.world.journey?.is_over() == false {
    visit.pass(2.0)
    expect visit.camera.shows(visit.camera.to_screen(visit.focus()), -100.0)
  }
}

const winter = Storm { ..opening_storm, season: :winter }

test "a new storm drops the old one's specks, and turns away any that come late" {
  var visit =
    Visit(World { swarm: Swarm(opening_storm, 3), census: Census(opening_storm, 3) }, screen)
  visit.change_storm(winter)
  visit.populate(Swarm(opening_storm, 3), Census(opening_storm, 3))
  expect visit.world.swarm.specks.is_empty() and visit.world.census.tally.ends.is_empty()
  visit.populate(Swarm(winter, 3), Census(winter, 3))
  expect visit.world.swarm.specks.map(speck => speck.storm) == [winter, winter, winter]
}

test "the storm can't be changed during a journey" {
  var visit = riding(3)
  visit.change_storm(winter)
  expect visit.world == riding(3).world
}

fn Visit.listed(self) -> List<Text> {
  @tries().map(speck => "{speck.storm.name()}: {story.ending_of(speck)}")
}

test "another try waits for the end, and keeps the zoom and the speed" {
  var visit = riding(246)
  visit.try_again(winter)
  expect visit.world == riding(246).world
  visit.skip_to_end()
  visit.set_depth(0.1)
  visit.set_pace(:slow)
  visit.set_paused(true)
  span = visit.camera.span
  visit.try_again(Storm { ..winter, updraft: :weak })
  visit.watch(1)
  expect visit.camera.span == span and visit.world.pace == :slow
  expect visit.world.journey?.speck.seconds() == 6 and visit.listed().size == 1
  visit.skip_to_end()
  expect visit.listed()[1] == "Weak, Moist, Winter: Freezing rain at 24:04, 5.0 mm wide"
}

test "the tries are each storm's own end, in the order that they were first tried" (
  seed: u8,
  storms: [Storm; 3],
) {
  set_time_limit(2m)
  var visit = riding(seed), order: List<Storm> = [opening_storm]
  visit.skip_to_end()
  expect visit.tries().is_empty()
  for storm in [storms[0], storms[1], storms[0], storms[2]] {
    visit.try_again(storm)
    expect visit.tries().map(speck => speck.storm) == order
    visit.skip_to_end()
    if not order.has(storm) { order.push(storm) }
  }

  expect visit.tries() == order.map(storm => Journey.retraced(storm, seed, 30_000).speck)
  visit.let_go()
  expect visit.tries().is_empty() and visit.world.storm == storms[2]
}

test "going back is only for a stage of a landed hailstone" {
  // Droplet 2755 lands as hail with ten stages, and 142 freezes but lands as rain.
  (seed, has_ended, position) = each((2755, false, 0), (2755, true, 10), (142, true, 0))
  var visit = riding(seed)
  if has_ended { visit.skip_to_end() } else { visit.pass(100.0) }
  expect visit.world.journey?.speck.body.ice.stages.is_empty() == false
  before = copy visit
  visit.go_back(position)
  expect visit == before
}

test "going back pauses in close-up, and leaves the speed and the rest of the storm alone" {
  var visit = riding(2755)
  visit.populate(Swarm(opening_storm, 5), Census(opening_storm, 5))
  visit.set_pace(:fast)
  visit.pass(3.31)
  visit.skip_to_end()
  visit.zoom_to(:whole_storm)
  visit.watch(6)
  before = copy visit.world
  visit.go_back(3)
  for _ in 0..2 {
    expect visit.world.journey?.speck.seconds() == 382 and visit.world.is_paused
    expect World { ..visit.world, journey: before.journey, is_paused: false } == before
    expect visit.camera.span < 0.01
    expect (visit.camera.to_screen(visit.focus()) - visit.camera.middle()).length() < 1.0
    visit.watch(2)
  }
}

test "going back leaves the list of tries alone, and another try has to wait for the landing" {
  violent = Storm { ..opening_storm, updraft: :violent }
  var visit = riding(2755)
  visit.skip_to_end()
  for storm in each(List<Storm>(), [opening_storm], [violent], [violent, opening_storm]) {
    visit.try_again(storm)
    visit.skip_to_end()
  }

  (listed, landed) = (visit.listed(), copy visit.world.journey)
  for position in [6, 0, 9] {
    visit.go_back(position)
    visit.try_again(winter)
    expect visit.listed() == listed and visit.world.journey?.is_over() == false
    visit.skip_to_end()
    expect visit.listed() == listed and visit.world.journey == landed
  }
}
