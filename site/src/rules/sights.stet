// The specks that are on the screen. The painter and the pointer share this one list, so whatever
// can be seen can be locked onto.
import ./appearance { Appearance, appearance_of }
import ./body { Form }
import ./camera { Camera }
import ./curves { ramp }
import ./journey { Journey }
import ./motes { Kind, Mote }
import ./point { Point }
import ./speck { Speck, droplet_after, suits_the_air }
import ./storm { Storm }
import ./world { World }

// How many pixels a click may miss by.
const reach = 18.0

pub type Source = swarm(ticks: Int) | mote(Mote)

// `radius` is in pixels.
pub type Sight {
  pub readonly storm: Storm,
  pub readonly seed: Int,
  pub readonly appearance: Appearance,
  pub readonly pixel: Point,
  pub readonly radius: F64,
  pub readonly opacity: F64,
  source: Source,
}
  // It's drawn as the speck that its source leads to, whatever the camera is doing.
  claim identical(@appearance, match @source {
    :swarm(ticks) => appearance_of(droplet_after(@storm, @seed, ticks).body)
    :mote(mote) => mote.appearance()
  })
  claim if @source is :mote(mote) { mote.storm == @storm }

// A speck that's too small to see is drawn as a dot of about this radius.
table dot_radius(form: Form) -> F64 {
  :droplet  => 1.3
  :raindrop => 1.8
  :snow     => 1.3
  :graupel  => 1.9
  :hail     => 2.6
}

// From back to front. The followed speck isn't among them.
pub fn sights(world: World, camera: Camera) -> List<Sight> {
  claim if world.is_one_storm() {
    every sight in result { sight.storm == world.storm }
  }

  // In a close-up, no speck of the swarm has liquid that would freeze when it's locked onto.
  claim if camera.span <= 5_000.0 {
    every sight in result { could_stay_liquid(sight) }
  }

  followed = world.journey?.seed()
  var all = motes.in_view(world, camera).map(mote => sight_of(mote, camera))
  all.append(swarm_sights(world, camera))
  all.retain(sight => {
    sight.opacity > 0.02 and camera.shows(sight.pixel, sight.radius) and sight.seed != followed
  })

  all
}

spec fn could_stay_liquid(sight: Sight) -> Bool {
  match sight.source {
    :swarm(ticks) => {
      speck = droplet_after(sight.storm, sight.seed, ticks)
      suits_the_air(speck.body, speck.air())
    }
    // A mote's own claims cover it.
    :mote(_) => true
  }
}

fn swarm_sights(world: World, camera: Camera) -> List<Sight> {
  claim if world.is_one_storm() {
    every sight in result { sight.storm == world.storm }
  }

  claim if camera.is_close_up() {
    every sight in result { could_stay_liquid(sight) }
  }

  scale = (camera.pixels_per_meter() * 26.0).sqrt().clamp(0.55, 2.6)
  world.swarm.specks.filter_map(speck => {
    if camera.is_close_up() and is_freezing(speck, world.tick_share) { return none }
    at = speck.position(world.tick_share)
    appearance = appearance_of(speck.body)
    Sight {
      storm: speck.storm,
      seed: speck.seed,
      appearance,
      pixel: camera.to_screen(at),
      radius: max(
        dot_radius(appearance.form) * scale,
        appearance.radius / 1000.0 * camera.pixels_per_meter(),
      ),
      // Snow that's leaving the slice fades out, so that it doesn't seem to meet a wall.
      opacity: ramp(min(at.x, storm.width - at.x), 0.0, 4_000.0),
      source: :swarm(speck.ticks),
    }
  })
}

// A speck is still liquid for the tick in which it reaches the air that freezes it.
fn is_freezing(speck: Speck, tick_share: F64) -> Bool {
  [speck.position(tick_share), speck.at].any(place => speck.body.freezes_in(speck.storm.air(place)))
}

// A mote fades in as a dot, swells until its true size takes over, and fades as the camera passes.
fn sight_of(mote: Mote, camera: Camera) -> Sight {
  cell = mote.cell_size / camera.span * motes.cells_across
  enlarged =
    enlarged_radius(mote.kind) * camera.short_side() / 800.0 * (0.45 * cell).clamp(0.5, 3.6)
  radius = max(enlarged, mote.radius / 1000.0 * camera.pixels_per_meter())
  arriving = ramp(cell, 1.0, 2.4) * ramp(camera.span, 5_000.0, 2_500.0)
  Sight {
    storm: mote.storm,
    seed: mote.seed,
    appearance: mote.appearance(),
    pixel: camera.to_screen(mote.at),
    radius,
    opacity: mote.opacity * arriving * ramp(radius / camera.short_side(), 0.7, 0.3),
    source: :mote(mote),
  }
}

// In pixels, before it has swelled.
table enlarged_radius(kind: Kind) -> F64 {
  :droplet  => 2.3
  :crystal  => 3.0
  :snow     => 7.0
  :graupel  => 4.5
  :raindrop => 5.0
  :hail     => 7.0
}

// What the panel lists for this pixel: the kinds that are common there, and in a close-up, any
// speck of the swarm that has strayed within reach.
pub fn kinds_found(world: World, camera: Camera, pixel: Point) -> List<Kind> {
  var kinds = motes.kinds_at(world.census, camera.to_world(pixel))
  if not camera.is_close_up() { return kinds }
  for speck in world.swarm.specks {
    distance = (camera.to_screen(speck.position(world.tick_share)) - pixel).length()
    gap = distance - speck.body.radius() / 1000.0 * camera.pixels_per_meter()
    if gap > reach or is_freezing(speck, world.tick_share) { continue }
    form = speck.body.form()
    if not kinds.any(kind => kind.form == form) { kinds.push(kind_of(form)) }
  }

  kinds
}

table kind_of(form: Form) -> Kind {
  :droplet  => :droplet
  :raindrop => :raindrop
  :snow     => :snow
  :graupel  => :graupel
  :hail     => :hail
}

// The speck that a click here means. A faint one counts as being further away.
pub fn sight_at(all: [Sight], pixel: Point) -> Sight? {
  unhidden(all, pixel)
    .filter(sight => sight.gap_to(pixel) <= reach)
    .min_by(sight => sight.rank(pixel, sight.gap_to(pixel) + reach * (1.0 - sight.opacity)))
}

// The plainest speck near this pixel, however far off it is.
pub fn nearest_sight(all: [Sight], pixel: Point) -> Sight? {
  unhidden(all, pixel)
    .min_by(sight => sight.rank(pixel, (sight.gap_to(pixel) + reach) / sight.opacity))
}

// Leaves out all that's behind graupel or hail at this pixel. Drops and flakes can be seen through.
fn unhidden(all: [Sight], pixel: Point) -> [Sight] {
  cover = all.find_last_where(sight => {
    sight.appearance.form is :graupel | :hail and sight.opacity > 0.5 and sight.gap_to(pixel) == 0.0
  })

  all[(cover else 0)..]
}

// Of specks that are equally far off, as overlapping ones are, the nearest middle comes first.
fn Sight.rank(self, pixel: Point, distance: F64) -> (Int, F64) {
  (distance.to_int_clamped(), (@pixel - pixel).length())
}

fn Sight.gap_to(self, pixel: Point) -> F64 { max(0.0, (@pixel - pixel).length() - @radius) }

pub fn Sight.journey(self) -> Journey {
  claim result.speck.storm == @storm and result.is_from_base == (@source is :swarm(_))
  claim match @source {
    :swarm(ticks) => identical(result.speck, droplet_after(@storm, @seed, ticks))
      and result.borrowed_until() is none
    :mote(mote) => identical(result, mote.journey())
  }

  // Only a close-up's droplets and crystals are left out, since their size is rounded.
  spec is_cloud = @source is :mote(mote) and mote.lender is none
  claim if not is_cloud { identical(appearance_of(result.speck.body), @appearance) }

  match @source {
    :swarm(ticks) => Journey.retraced(@storm, @seed, ticks)
    :mote(mote) => mote.journey()
  }
}
