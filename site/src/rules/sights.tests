import ./swarm { Swarm }

const screen = Point { x: 900.0, y: 800.0 }

test "a click on a speck in the wide view locks onto that speck" {
  world = World { swarm: Swarm(8) }
  all = sights(world, Camera(screen))
  expect all.size >= 6
  for sight in all {
    picked = sight_at(all, sight.pixel + Point { x: 1.0 }) else panic("it's in reach")
    expect picked.journey().speck == world.swarm.specks.first_where(it => it.seed == sight.seed)
  }
}

test "a click on empty sky picks nothing" {
  expect sight_at(sights(World { swarm: Swarm(8) }, Camera(screen)), Point {}) is none
}

test "close enough, a droplet is drawn at its true size" {
  var camera = Camera(screen)
  camera.pin(Point { x: 11_000.0, y: 3_000.0 }, camera.middle(), 0.0002)
  all = sights(World {}, camera)
  expect not all.is_empty()

  // 800 pixels show a fifth of a millimeter.
  expect all.all(sight => sight.radius.is_near(sight.true_radius * 4_000.0, 0.01))
}

test "a speck of the swarm is still there, and the same, after zooming right in on it" {
  world = World { swarm: Swarm(8) }
  for far in sights(world, Camera(screen)) {
    var camera = Camera(screen)
    camera.pin(far.journey().speck.position(0.0), camera.middle(), 0.05)
    near = sights(world, camera).first_where(sight => sight.seed == far.seed)
    expect near?.journey() == far.journey()
  }
}
