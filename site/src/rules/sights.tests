import ./body { Body }
import ./camera { looking_at, screen }
import ./census { Census }
import ./places { Place }
import ./swarm { Swarm }

import ./storm { opening_storm }

test "a click on a speck in the wide view locks onto that speck" {
  world = World { swarm: Swarm(opening_storm, 8) }
  all = sights(world, Camera(screen))
  expect all.size >= 6
  for sight in all {
    picked = sight_at(all, sight.pixel + Point { x: 1.0 }) else panic("it's in reach")
    expect picked.journey().speck == world.swarm.specks.first_where(it => it.seed == sight.seed)
  }
}

test "a click on empty sky picks nothing" {
  expect sight_at(sights(World { swarm: Swarm(opening_storm, 8) }, Camera(screen)), Point {})
    is none
}

test "close enough, a droplet is drawn at its true size" {
  all = sights(World {}, looking_at(Point { x: 11_000.0, y: 3_000.0 }, 0.0002))
  expect not all.is_empty()

  // 800 pixels show a fifth of a millimeter.
  expect all.all(sight => sight.radius.is_near(sight.appearance.radius * 4_000.0, 0.01))
}

test "a speck of the swarm is still there, and the same, after zooming right in on it" {
  world = World { swarm: Swarm(opening_storm, 8) }
  for far in sights(world, Camera(screen)) {
    camera = looking_at(far.journey().speck.position(0.0), 0.05)
    near = sights(world, camera).first_where(sight => sight.seed == far.seed)
    expect near?.journey() == far.journey()
  }
}

// The tower, where there's rain, snow and hail on both sides of the freezing level.
type Across = Int where 5_000 <= it <= 15_000
type Up = Int where 0 <= it <= 11_000

// Whether any liquid in it could stay liquid at that place.
fn could_be_liquid(storm: Storm, body: Body, at: Point) -> Bool {
  coldest = if body.ice.radius > 0 { 0 } else { body.freezing_point }
  body.water == 0 or storm.air(at).temperature > coldest
}

test "a close-up's specks suit the air, and are what's locked onto" (
  storm: Storm,
  x: Across,
  y: Up,
  clock: u8,
) {
  set_time_limit(2m)
  world = World { storm, census: Census(storm, 150), clock: F64(clock) }
  for sight in sights(world, looking_at(Point { x: F64(x), y: F64(y) }, 3_000.0)) {
    speck = sight.journey().speck
    expect could_be_liquid(world.storm, speck.body, speck.at)

    // A crystal is grown in whole ticks, so it may come out a little larger.
    found = appearance_of(speck.body)
    expect sight.appearance.radius.is_near(found.radius, 0.004)
    expect sight.appearance == Appearance { ..found, radius: sight.appearance.radius }
  }
}

test "no ice in a close-up is dry in warm air" (storm: Storm, x: Across, y: Up, clock: u8) {
  set_time_limit(2m)
  world = World { storm, census: Census(storm, 150), clock: F64(clock) }
  for mote in motes.in_view(world, looking_at(Point { x: F64(x), y: F64(y) }, 3_000.0)) {
    if storm.air(mote.at).temperature > 0 { expect mote.journey().speck.body.water > 0 }
  }
}

test "a speck of the swarm looks as it does when it's locked onto" {
  all = sights(World { swarm: Swarm(opening_storm, 100) }, Camera(screen))
  for sight in all {
    expect sight.appearance == appearance_of(sight.journey().speck.body)
  }

  expect all.any(sight => sight.appearance.ice is some(ice) and ice.share < 0.9)
}

test "a close-up has no speck of the swarm that's liquid in air that would freeze it" {
  var world = World { swarm: Swarm(opening_storm, 40), tick_share: each(0.0, 0.6) }
  camera = looking_at(Point { x: 10_000.0, y: 5_000.0 }, 4_000.0)
  for _ in 0..600 {
    world.swarm.tick()
    shown = swarm_sights(world, camera)
    for speck in world.swarm.specks {
      if not shown.any(sight => sight.seed == speck.seed) { continue }
      expect could_be_liquid(world.storm, speck.body, speck.position(world.tick_share))
      expect could_be_liquid(world.storm, speck.body, speck.at)
    }

    expect shown.size >= 37 and swarm_sights(world, Camera(screen)).size == 40
  }
}

test "the panel lists just the kinds that a close-up shows" (x: Across, y: Up) {
  set_time_limit(2m)
  var world = World { census: Census(opening_storm, 60) }, seen = Set<Kind>()
  camera = looking_at(Point { x: F64(x), y: F64(y) }, 1.0)
  for turn in 0..16 {
    world.clock = F64(turn) * 7.0
    for sight in sights(world, camera) {
      :mote(mote) = sight.source else continue
      expect motes.kinds_at(world.census, mote.at).has(mote.kind)
      seen.add(mote.kind)
    }
  }

  // The edge of a kind's range may cross the picture, so this asks at opposite corners.
  lists = [Point {}, screen].map(pixel => motes.kinds_at(world.census, camera.to_world(pixel)))
  expect Kind.all.all(kind => seen.has(kind) or lists.any(list => not list.has(kind)))
}

test "a click on graupel picks it, and not the droplet that's hidden behind it" {
  world = World { census: Census(opening_storm, 300), clock: 14.0 }
  all = sights(world, looking_at(Place.updraft.at(), Place.updraft.span))
  pixel = Point { x: 690.0, y: 380.0 }
  under = all.filter(sight => sight.gap_to(pixel) == 0.0)
  expect under.map(sight => sight.appearance.form) == [:droplet, :graupel]
  expect sight_at(all, pixel)?.appearance.form == :graupel
}

test "a plain speck is picked at its middle, unless solid ice covers that" (
  place: Place,
  clock: u8,
) {
  set_time_limit(2m)
  all = sights(
    World { census: Census(opening_storm, 60), clock: F64(clock) },
    looking_at(place.at(), place.span),
  )
  for at, sight in all {
    covers = all[at + 1..].filter(other => {
      other.appearance.form is :graupel | :hail and other.gap_to(sight.pixel) == 0.0
    })

    for picked in [sight_at(all, sight.pixel), nearest_sight(all, sight.pixel)] {
      if covers.any(other => other.opacity > 0.9) { expect picked?.seed != sight.seed }
      if covers.is_empty() and sight.opacity == 1.0 { expect picked?.seed == sight.seed }
    }
  }
}

test "the panel lists a stray droplet of the swarm that's under the crosshair" {
  world = World { swarm: Swarm(opening_storm, 200), census: Census(opening_storm, 300) }
  stray = world.swarm.specks.first_where(speck => speck.seed == 210) else panic("it's in the air")
  camera = looking_at(stray.position(0.0), 1.0)
  expect sight_at(sights(world, camera), camera.middle())?.appearance.form == :droplet
  expect kinds_found(world, camera, camera.middle()).has(:droplet)
}

test "the panel lists a speck of the swarm just when a close-up shows it" (ticks: u8) {
  set_time_limit(2m)

  // With no census, rain, graupel and hail can only be listed for the swarm's sake.
  var world = World { swarm: Swarm(opening_storm, 40), tick_share: 0.5 }
  for _ in 0..ticks { world.swarm.tick() }
  for speck in world.swarm.specks {
    at = speck.position(0.5)
    camera = looking_at(at, 1.0)
    is_shown = swarm_sights(world, camera).any(sight => sight.seed == speck.seed)
    listed = kinds_found(world, camera, camera.to_screen(at))
    common = motes.kinds_at(world.census, at)
    if is_shown { expect listed.any(kind => kind.form == speck.body.form()) }
    expect listed.all(kind => common.has(kind) or (is_shown and kind.form == speck.body.form()))
    expect common.all(kind => listed.has(kind))
  }
}
