// Where the storm's rain, snow, graupel and hail are found. It's learned by sending droplets
// through the storm, so what a close-up shows is what the rules really bring to that spot.
import ./air { Air }
import ./body { Body, Form }
import ./curves { ramp }
import ./point { Point }
import ./speck { Speck, droplet_after, is_retraceable }
import ./storm { Storm }
import ./tally { Tally }

const post_spacing = 500.0
const ticks_between_counts = 4

// The speck that passed nearest to a counting post, and how many of its form were counted there.
pub type Sighting {
  pub readonly storm: Storm,
  pub readonly seed: Int,
  pub readonly ticks: Int,
  pub readonly body: Frozen<Body>,
  distance: F64,
  count: Int = 0,
}
  claim identical(@body, Frozen.of(droplet_after(@storm, @seed, @ticks).body))

// Melting ice is counted apart from the rest, so that a post by the freezing level has one of each.
data Group { column: Int, row: Int, form: Form, is_dry: Bool }

// The same droplets are tallied as they end.
pub type Census {
  pub readonly storm: Storm,
  pub readonly tally: Tally,
  sightings: Map<Group, Sighting>,
}
  claim @tally.storm == @storm
  claim every group, sighting in @sightings {
    group.form == sighting.body.form() and group.is_dry == (sighting.body.water == 0)
  }
  claim every _, sighting in @sightings { sighting.storm == @storm }

pub fn Census.new(storm: Storm, droplets: Size) -> Census {
  claim result.storm == storm and result.tally.ends.size == droplets

  var census = Census { storm, tally: Tally(storm), sightings: Map() }
  for seed in 0..droplets {
    var speck = Speck.born(storm, seed)
    while speck.fate is none {
      invariant is_retraceable(speck)

      if speck.ticks % ticks_between_counts == 0 { census.count(speck) }
      speck.tick()
    }

    census.tally.add(speck)
  }

  census
}

fn Census.count(edit self, speck: Speck) {
  proved require is_retraceable(speck) and speck.storm == @storm

  place = speck.at / post_spacing
  post = Point { x: place.x.round(), y: place.y.round() }
  distance = (place - post).length()
  seen = Sighting {
    storm: @storm,
    seed: speck.seed,
    ticks: speck.ticks,
    body: Frozen.of(speck.body),
    distance,
  }

  (column, row) = (post.x.to_int_clamped(), post.y.to_int_clamped())
  group = Group { column, row, form: speck.body.form(), is_dry: speck.body.water == 0 }
  edit kept = @sightings.get_or_insert(group, seen)
  if distance < kept.distance { kept = Sighting { ..seen, count: kept.count } }
  kept.count += 1
}

// Any point has four posts around it, and `corner` chooses one by whether its column and row are
// odd. The answer's share, from 0 to 1, fades out before another post takes over that corner.
// `air` is the air at that point, which can be several degrees from what the speck was in.
pub fn Census.near(self, at: Point, air: Air, form: Form, corner: Int) -> (Sighting, F64)? {
  claim if result is some((found, _)) { found.body.form() == form and found.storm == @storm }

  // No drop is at or below its freezing point there, and no meltwater is at or below 0 °C.
  claim if result is some((found, _)) and found.body.water > 0 {
    air.temperature > if found.body.ice.radius > 0 { 0 } else { found.body.freezing_point }
  }

  // Nor is any ice dry above 0 °C.
  claim if result is some((found, _)) and air.temperature > 0 { found.body.water > 0 }

  (column, across) = nearest_post(at.x, corner % 2)
  (row, up) = nearest_post(at.y, corner / 2 % 2)
  is_dry = air.temperature <= 0 and form is :snow | :graupel | :hail
  sighting = try @sightings.get(Group { column, row, form, is_dry })
  if sighting.body.freezes_in(air) { return none }
  plenty = min(1.0, (F64(sighting.count) / 30.0).sqrt())
  (sighting, plenty * ramp(across, 1.0, 0.45) * ramp(up, 1.0, 0.45))
}

// Gives the nearest odd or even post along one axis, and how many spacings away it is.
fn nearest_post(meters: F64, parity: Int) -> (Int, F64) {
  place = meters / post_spacing
  post = ((place - F64(parity)) / 2.0).round() * 2.0 + F64(parity)
  (post.to_int_clamped(), (place - post).abs())
}
