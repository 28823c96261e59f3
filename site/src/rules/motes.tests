import ./camera { looking_at }
import ./places { Place }
import ./story
import ./words

import ./storm { CloudWater, Season, Updraft, opening_storm, updraft_x }

const warm_cloud = Point { x: 12_000.0, y: 2_200.0 }
const hail_nursery = Point { x: 8_700.0, y: 7_200.0 }
const anvil = Point { x: 15_000.0, y: 10_800.0 }
const open_sky = Point { x: 22_000.0, y: 14_000.0 }

fn counted_storm(clock: F64 = 0.0, storm: Storm = opening_storm) -> World {
  World { storm, census: Census(storm, 150), clock }
}

fn kinds_seen(world: World, place: Point) -> List<Kind> {
  motes = in_view(world, looking_at(place, 10.0))
  Kind.all.filter(kind => motes.any(mote => mote.kind == kind))
}

test "a close-up shows what belongs at that spot, and the list agrees" {
  world = counted_storm()
  expect kinds_seen(world, warm_cloud).has(:droplet)
  expect kinds_seen(world, warm_cloud).all(kind => kind is :droplet | :raindrop)
  expect kinds_seen(world, hail_nursery).has(:hail)
    and kinds_seen(world, hail_nursery).has(:droplet)
  expect kinds_seen(world, anvil).has(:snow) and not kinds_seen(world, anvil).has(:droplet)
  expect kinds_seen(world, open_sky).is_empty()
  for place in [warm_cloud, hail_nursery, anvil, open_sky] {
    expect kinds_at(world.census, place).all(kind => kinds_seen(world, place).has(kind))
  }
}

test "there are droplets at every zoom from a kilometer down" {
  camera = looking_at(warm_cloud, (10.0).powi(each(-4..4)))
  expect in_view(World {}, camera).any(mote => camera.shows(camera.to_screen(mote.at), 0.0))
}

test "zooming in on a mote finds the very same one, so its fate is the same" {
  world = counted_storm(clock: each(0.0, 41.3))
  for mote in in_view(world, looking_at(hail_nursery, 50.0)) {
    for span in [5.0, 0.001] { expect in_view(world, looking_at(mote.at, span)).has(mote) }
  }
}

test "a mote that's locked onto has the form, the size and the place that it showed" {
  place = each(warm_cloud, hail_nursery, anvil)
  for mote in in_view(counted_storm(), looking_at(place, 3_000.0)) {
    speck = mote.journey().speck
    expect speck.body.form() == mote.kind.form and speck.at == mote.at and speck.fate is none
    expect speck.body.radius().is_near(mote.radius, 0.004)
    if mote.kind == :droplet {
      expect speck.body.change_in(opening_storm.air(speck.at)) == :gathering
    }
  }
}

test "there's no rain at -39 °C, but there's supercooled rain at -22 °C" {
  census = Census(opening_storm, 300)
  too_cold = Point { x: 8_000.0, y: 9_800.0 }
  for clock in [0.0, 7.0, 41.3] {
    world = World { census, clock }
    for span in [100.0, 10.0, 1.0, 0.1, 0.01, 0.001] {
      expect in_view(world, looking_at(too_cold, span)).all(mote => mote.kind != :raindrop)
    }

    nursery = in_view(world, looking_at(Place.nursery.at(), Place.nursery.span))
    expect nursery.any(mote => mote.kind == :raindrop)
  }

  expect not kinds_at(census, too_cold).has(:raindrop)
  expect kinds_at(census, Place.nursery.at()).has(:raindrop)
}

test "a crystal in the anvil, at -47 °C, has no record of being a drop there" {
  motes = in_view(World {}, looking_at(Place.anvil.at(), Place.anvil.span))
  crystal = motes.first_where(mote => mote.kind == :crystal) else panic("the anvil is made of them")
  body = crystal.journey().speck.body
  expect body.ice.stages.map(stage => story.reason_for(stage))
    == ["It was catching almost no droplets, so it grew slowly from vapor."]
  expect story.name_of(body) == "Ice crystal"
}

test "most of the hail nursery's droplets are still liquid just after they're locked onto" {
  motes = in_view(World {}, looking_at(Place.nursery.at(), Place.nursery.span))
  droplets = motes.filter(mote => mote.kind == :droplet)
  frozen = droplets.count(mote => {
    var journey = mote.journey()
    journey.travel(2)
    journey.speck.body.is_frozen()
  })

  // A tick lifts them into air that's half a degree colder, of the 16 that are left to -38 °C.
  expect droplets.size > 50 and frozen < droplets.size / 10
}

test "graupel and hail are found without a gap as they fall through the freezing level" {
  census = Census(opening_storm, 300)
  level = opening_storm.freezing_level(7_200.0) else panic("the ground is warm")
  for meters in 0..=1_000 by 10 {
    found = kinds_at(census, Point { x: 7_200.0, y: level - 500.0 + F64(meters) })
    expect found.has(:graupel) and found.has(:hail)
  }
}

test "every stage of a close-up's speck is on its path, at the height that's on record" {
  place = each(warm_cloud, hail_nursery, anvil)
  for mote in in_view(counted_storm(), looking_at(place, 3_000.0)) {
    var journey = mote.journey()
    expect journey.path.last()?.at == mote.at
    journey.travel(3)
    for position, stage in journey.speck.body.ice.stages {
      heights = journey.path_of(position).map(at => at.y.round().to_int_clamped())
      expect heights.first() == stage.from.height and heights.last() == stage.to.height
    }
  }
}

// Follows the first mote of each kind in a close-up of this place, and returns those kinds.
fn follow_each_kind(world: World, place: Point) -> List<Kind> {
  motes = in_view(world, looking_at(place, 2_400.0))
  Kind.all.filter(kind => {
    mote = motes.first_where(it => it.kind == kind) else return false
    met = mote.journey()
    var riding = World { journey: met }
    riding.skip_to_end()
    journey = riding.journey else panic("it hasn't been let go")

    // That's half of what "Skip to the end" allows for.
    expect journey.is_over() and journey.speck.ticks - met.speck.ticks < 15_000
    true
  })
}

test "every kind of speck's journey ends, from close-ups all over the slice" {
  set_time_limit(2m)

  // The page's census is this large, and it decides which pasts a close-up can borrow.
  world = World { census: Census(opening_storm, 300) }
  var followed = List<Kind>()
  for x in 0..=26_000 by 1_000 {
    for y in 0..=15_000 by 1_000 {
      followed.append(follow_each_kind(world, Point { x: F64(x), y: F64(y) }))
    }
  }

  for kind in Kind.all { expect followed.count(it => it == kind) >= 50 }
}

test "one skip ends the longest known journey" {
  motes = in_view(World { clock: 77.0 }, looking_at(Point { x: 12_900.0, y: 7_500.0 }, 240.0))
  met = motes.first_where(mote => mote.seed == 1_620_148_207)?.journey() else panic("it's there")
  var riding = World { journey: met }
  riding.skip_to_end()
  expect riding.journey?.speck.fate == :hail
    and riding.journey?.speck.ticks == met.speck.ticks + 10_239
}

type Across = Int where 0 <= it <= 26_000
type Up = Int where 0 <= it <= 15_000

test "a journey from a close-up ends, wherever and whenever it begins" (
  storm: Storm,
  x: Across,
  y: Up,
  clock: u16,
) {
  set_time_limit(2m)
  _ = follow_each_kind(counted_storm(clock: F64(clock), storm: storm), Point {
    x: F64(x),
    y: F64(y),
  })
}

// In the updraft, the air at these heights is from 15 °C down to -33 °C.
type InCloud = Int where 2_000 <= it <= 9_100

test "a close-up's droplets freeze where the storm's own that got this far would" (y: InCloud) {
  place = Point { x: updraft_x(F64(y)), y: F64(y) }
  survivors = List
    .filled_by(2_000, seed => Speck.born(opening_storm, seed).body.freezing_point)
    .filter(point => point < opening_storm.air(place).temperature)
  median = survivors.sorted()[survivors.size / 2]
  droplets = in_view(World {}, looking_at(place, 0.001)).filter(mote => mote.kind == :droplet)
  sooner = droplets.count(mote => mote.journey().speck.body.freezing_point > median)
  expect (F64(sooner) / F64(droplets.size)).is_near(0.5, 0.2)
}

test "the panel reads some water wherever it lists droplets" (storm: Storm, x: Across) {
  for y in 0..=15_000 by 50 {
    at = Point { x: F64(x), y: F64(y) }
    if kinds_at(Census(storm, 0), at).has(:droplet) {
      expect words.moisture(storm.air(at)).ends_with("water")
    }
  }
}

test "a path has no jump, except at the end of a past that's marked as borrowed" (
  storm: Storm,
  x: Across,
  y: Up,
) {
  set_time_limit(2m)
  motes = in_view(
    World { storm, census: Census(storm, 60) },
    looking_at(Point { x: F64(x), y: F64(y) }, 2_400.0),
  )
  for kind in Kind.all {
    var journey = motes.first_where(it => it.kind == kind)?.journey() else continue
    journey.travel(3)
    for tick in 1..journey.path.size {
      (from, to) = (journey.path[tick - 1], journey.path[tick])

      // Nothing moves at 60 m/s, or at 70 in a violent storm.
      most = if storm.updraft == :violent { 140.0 } else { 120.0 }
      if to.second != journey.borrowed_until() { expect (to.at - from.at).length() < most }
    }

    expect (journey.borrowed_until() is none) == (kind is :droplet | :crystal)
  }
}

test "in each of the 27 storms, a close-up's specks and their pasts are that storm's, and end" {
  set_time_limit(2m)
  storm = Storm {
    updraft: each(Updraft.all),
    water: each(CloudWater.all),
    season: each(Season.all),
  }

  world = World { storm, census: Census(storm, 30) }
  var pasts = 0
  for place in Place.all {
    expect not follow_each_kind(world, place.at()).is_empty()
    mote = in_view(world, looking_at(place.at(), 2_400.0)).first_where(it => it.lender is not none)
    lender = mote?.lender else continue
    lent = Journey.retraced(storm, lender.seed, lender.ticks)
    expect mote?.journey().path[..lender.ticks] == lent.path[..lender.ticks]
    pasts += 1
  }

  expect pasts > 0
}
