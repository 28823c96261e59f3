const counted = Census(150)
const warm_cloud = Point { x: 12_000.0, y: 2_200.0 }
const hail_nursery = Point { x: 8_700.0, y: 7_200.0 }
const anvil = Point { x: 15_000.0, y: 10_800.0 }
const open_sky = Point { x: 22_000.0, y: 14_000.0 }

fn storm_at(clock: F64) -> World { World { census: counted, clock } }

fn looking_at(place: Point, span: F64) -> Camera {
  var camera = Camera(Point { x: 900.0, y: 800.0 })
  camera.pin(place, camera.middle(), span)
  camera
}

fn kinds_seen(place: Point) -> List<Kind> {
  motes = in_view(storm_at(0.0), looking_at(place, 10.0))
  Kind.all.filter(kind => motes.any(mote => mote.kind == kind))
}

test "a close-up shows what belongs at that spot, and the list agrees" {
  expect kinds_seen(warm_cloud).has(:droplet)
  expect kinds_seen(warm_cloud).all(kind => kind is :droplet | :raindrop)
  expect kinds_seen(hail_nursery).has(:hail) and kinds_seen(hail_nursery).has(:droplet)
  expect kinds_seen(anvil).has(:snow) and not kinds_seen(anvil).has(:droplet)
  expect kinds_seen(open_sky).is_empty()
  for place in [warm_cloud, hail_nursery, anvil, open_sky] {
    expect kinds_at(counted, place).all(kind => kinds_seen(place).has(kind))
  }
}

test "there are droplets at every zoom from a kilometer down" {
  camera = looking_at(warm_cloud, (10.0).powi(each(-4..4)))
  expect in_view(storm_at(0.0), camera).any(mote => camera.shows(camera.to_screen(mote.at), 0.0))
}

test "zooming in on a mote finds the very same one, so its fate is the same" (clock: u8) {
  world = storm_at(F64(clock) / 7.0)
  motes = in_view(world, looking_at(hail_nursery, 50.0))
  mote = motes[Int(clock) % motes.size]
  expect in_view(world, looking_at(mote.at, each(5.0, 0.001))).has(mote)
}

test "a mote that's locked onto has the form, the size and the place that it showed" {
  place = each(warm_cloud, hail_nursery, anvil)
  for mote in in_view(storm_at(0.0), looking_at(place, 3_000.0)) {
    speck = mote.journey().speck
    expect speck.body.form() == mote.kind.form and speck.at == mote.at and speck.fate is none
    expect speck.body.radius().is_near(mote.radius, 0.004)
    if mote.kind == :droplet {
      expect speck.body.change_in(storm.air(speck.at)) == :gathering
    }
  }
}
