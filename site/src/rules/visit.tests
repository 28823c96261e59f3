import ./motes
import ./speck { Speck }

import ./storm { today }

const screen = Point { x: 1000.0, y: 800.0 }

fn riding(seed: Int) -> Visit {
  var visit = Visit(World {}, screen)
  visit.lock_onto(Journey(Speck.born(today, seed)))
  visit
}

fn Visit.watch(edit self, seconds: Int) {
  for _ in 0..seconds * 16 { @pass(1.0 / 16.0) }
}

type Look = wheel(i8) | drag(i8, i8) | slide(u8) | close_up | resize(u8) | wait

test "whatever the visitor does with the view, the journey is the same" (looks: List<Look>) {
  var busy = riding(3), idle = riding(3)
  for look in looks {
    match look {
      :wheel(turn) => busy.gesture(Point {}, Point {}, (F64(turn) / 10.0).exp())
      :drag(x, y) => busy.gesture(Point {}, Point { x: F64(x), y: F64(y) }, 1.0)
      :slide(depth) => busy.set_depth(F64(depth) / 255.0)
      :close_up => busy.zoom_to(:close_up)
      :resize(width) => busy.resize(Point { x: 300.0 + F64(width), y: 500.0 })
      :wait => {}
    }

    busy.pass(0.5)
    idle.pass(0.5)
  }

  expect busy.world == idle.world
}

test "the camera dives to a locked speck, and keeps it in the middle" {
  var visit = riding(3)
  visit.watch(6)
  expect visit.camera.span < 0.01
  expect (visit.camera.to_screen(visit.focus()) - visit.camera.middle()).length() < 1.0
}

test "the followed speck is on the screen from start to finish" (seed: u8, is_close: Bool) {
  var visit = riding(seed)
  if not is_close { visit.zoom_to(:stay) }
  while visit.world.journey?.is_over() == false {
    visit.pass(2.0)
    expect visit.camera.shows(visit.camera.to_screen(visit.focus()), 1.0)
  }
}

test "a gesture interrupts a flight" {
  var visit = Visit(World {}, screen)
  visit.fly_to(Point { x: 10_000.0, y: 6_000.0 }, 0.01)
  visit.watch(1)
  visit.gesture(Point {}, Point { x: 5.0 }, 1.0)
  before = copy visit.camera
  visit.watch(1)
  expect visit.camera == before
}

test "a crystal that gusts carry up from the cloud's top stays on the screen" {
  var camera = Camera(screen)
  camera.pin(Point { x: 11_500.0, y: 13_250.0 }, camera.middle(), 500.0)
  crystal = motes.in_view(World {}, camera).first_where(mote => mote.seed == 1_458_784_454)
  var visit = Visit(World {}, screen)
  visit.lock_onto(crystal?.journey() else panic("it's in this close-up"))
  while visit.world.journey?.is_over() == false {
    visit.pass(2.0)
    expect visit.camera.shows(visit.camera.to_screen(visit.focus()), -100.0)
  }
}

const winter = Storm { ..today, season: :winter }

test "a new storm drops the old one's specks, and turns away any that come late" {
  var visit = Visit(World { swarm: Swarm(today, 3), census: Census(today, 3) }, screen)
  visit.change_storm(winter)
  visit.populate(Swarm(today, 3), Census(today, 3))
  expect visit.world.swarm.specks.is_empty() and visit.world.census.tally.ends.is_empty()
  visit.populate(Swarm(winter, 3), Census(winter, 3))
  expect visit.world.swarm.specks.map(speck => speck.storm) == [winter, winter, winter]
}

test "the storm can't be changed during a journey" {
  var visit = riding(3)
  visit.change_storm(winter)
  expect visit.world == riding(3).world
}
