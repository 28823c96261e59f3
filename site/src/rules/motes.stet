// The specks that a close-up reveals. There are far too many to simulate, so the air is divided
// into cells of every size, each with one mote that depends only on its cell and the time. The
// camera decides which cells are looked at, and nothing about what's in them.
import ./appearance { Appearance, VisibleIce, appearance_of }
import ./body { Body, Form, largest_drop }
import ./camera { Camera }
import ./census { Census, Sighting }
import ./curves { blend, chance, ramp, scramble }
import ./ice { Thickness }
import ./journey { Journey }
import ./point { Point }
import ./speck { Speck, freezing_point_of, suits_the_air }
import ./storm { Storm, is_outside }
import ./world { World }

// A cell at level n is 2^n meters across. A kind is only put in cells that fit its usual size.
pub table Kind | form: Form | lowest_level: Int | fall_speed: F64 | weight: Int {
  droplet      | :droplet   | -14               | 0.0             | 5
  crystal      | :snow      | -11               | 0.3             | 3
  snow         | :snow      | -8                | 1.5             | 6
  graupel      | :graupel   | -7                | 6.0             | 3
  raindrop     | :raindrop  | -7                | 8.0             | 5
  hail         | :hail      | -4                | 22.0            | 3
}

const highest_level = 9
const life_seconds = 6.0

// A kind that's no more common than this is left out of both the picture and the panel's list.
const least_share = 0.15

// How many of the smallest cells that are shown fit across the screen.
pub const cells_across = 26.0

// The radius is in millimeters. A mote that has a lender borrows that speck's past.
pub type Mote {
  pub readonly storm: Storm,
  pub readonly seed: Int,
  pub readonly kind: Kind,
  pub readonly at: Point,
  pub readonly radius: F64,
  pub readonly cell_size: F64,
  pub readonly opacity: F64,
  pub readonly lender: Sighting?,
}
  claim could_be_at(@storm, @at, @kind, @lender)

// Whether this kind of speck, with this past, could exist in the air at that very point.
spec fn could_be_at(storm: Storm, at: Point, kind: Kind, lender: Sighting?) -> Bool {
  air = storm.air(at)
  match (kind, lender) {
    (:droplet, none) => air.temperature > -380
    (:crystal, none) => air.temperature <= -40 and air.humidity == 100
    (_, none) => false
    (_, some(seen)) => seen.storm == storm
      and seen.body.form() == kind.form
      and suits_the_air(seen.body, air)
      and (seen.body.water > 0 or air.temperature <= 0)
  }
}

// From the smallest cells to the largest, which is also from back to front.
pub fn in_view(world: World, camera: Camera) -> List<Mote> {
  claim every mote in result { mote.storm == world.census.storm }

  var motes = List<Mote>()
  if not camera.is_close_up() { return motes }
  low = camera.to_world(Point { y: camera.size.y }) - world.carried
  high = camera.to_world(Point { x: camera.size.x }) - world.carried
  smallest = (camera.span / cells_across).log2().ceil().to_int_clamped(Kind.droplet.lowest_level)
  for level in smallest..=highest_level {
    size = (1.0).ldexp(level)
    for row in cell_of(low.y, size) - 1..=cell_of(high.y, size) + 1 {
      for column in cell_of(low.x, size) - 1..=cell_of(high.x, size) + 1 {
        if mote_in(world, level, column, row) is some(mote) { motes.push(mote) }
      }
    }
  }

  motes
}

fn cell_of(meters: F64, size: F64) -> Int { (meters / size).floor().to_int_clamped() }

// A mote fades in, drifts past its cell in slow motion, and fades out to make way for another.
fn mote_in(world: World, level: Int, column: Int, row: Int) -> Mote? {
  cell = scramble(scramble(level, column), row)
  time = world.clock / life_seconds + chance(cell, 0)
  age = time - time.floor()
  seed = scramble(cell, time.floor().to_int_clamped() + 1)
  kind = kind_for(seed, level)

  cell_size = (1.0).ldexp(level)
  in_cells = Point { x: F64(column) + chance(seed, 11), y: F64(row) + chance(seed, 12) }
  home = world.carried + in_cells * cell_size
  passing = world.storm.wind(home) - Point { y: kind.fall_speed } - world.own_velocity
  stir = Point { x: chance(seed, 13) - 0.5, y: chance(seed, 14) - 0.5 } * 0.4
  at = home + (passing * (1.6 / (passing.length() + 3.0)) + stir) * ((age - 0.5) * cell_size)

  (share, lender) = abundance(world.census, kind, at, scramble(seed, 15))
  threshold = chance(seed, 16) * 0.8
  opacity = ramp(share, threshold, threshold + 0.2) * ramp((age - 0.5).abs(), 0.5, 0.35)
  if share <= least_share or opacity == 0.0 { return none }
  radius = lender?.body.radius() else cloud_speck_radius(kind, seed)
  Mote { storm: world.census.storm, seed, kind, at, radius, cell_size, opacity, lender }
}

fn kind_for(seed: Int, level: Int) -> Kind {
  var ticket = scramble(seed, 17) % Kind.all.sum(kind => kind.weight_at(level))
  for kind in Kind.all {
    ticket -= kind.weight_at(level)
    if ticket < 0 { return kind }
  }

  panic("the ticket is less than the weights' total")
}

fn Kind.weight_at(self, level: Int) -> Int {
  if level >= @lowest_level { @weight } else { 0 }
}

fn cloud_speck_radius(kind: Kind, seed: Int) -> F64 {
  size = chance(seed, 18).powi(2)
  if kind == :droplet { blend(0.004, 0.014, size) } else { blend(0.04, 0.11, size) }
}

// How common this kind is here, from 0 to 1. Droplets and crystals are the cloud itself, so they're
// known from the air. The rest have come from somewhere else, and are known from the census.
fn abundance(census: Census, kind: Kind, at: Point, corner: Int) -> (F64, Sighting?) {
  claim result.0 == 0.0 or could_be_at(census.storm, at, kind, result.1)

  if is_outside(at) { return (0.0, none) }
  air = census.storm.air(at)
  if kind == :droplet {
    if air.temperature <= -380 { return (0.0, none) }
    return (min(1.0, air.grams_of_water().sqrt()), none)
  }

  if kind == :crystal {
    if air.temperature > -60 or not air.is_saturated() { return (0.0, none) }
    return (ramp(air.celsius(), -6.0, -36.0), none)
  }

  (sighting, share) = census.near(at, air, kind.form, corner) else return (0.0, none)
  (share, sighting)
}

// The kinds that are common enough here for a visitor to find one.
pub fn kinds_at(census: Census, at: Point) -> List<Kind> {
  Kind.all.filter(
    kind => [0, 1, 2, 3].any(corner => abundance(census, kind, at, corner).0 > least_share)
  )
}

pub fn Mote.appearance(self) -> Appearance {
  if @lender is some(lender) { return appearance_of(lender.body) }
  frost = VisibleIce { form: :snow, surface: :frost, share: 1.0 }
  Appearance {
    form: @kind.form,
    radius: @radius,
    ice: if @kind == :crystal { frost } else { none },
  }
}

// Makes a real speck of it, to follow from here on.
pub fn Mote.journey(self) -> Journey {
  // It starts just where it was drawn, with no liquid that would freeze there, and no dry ice in
  // the warm.
  claim identical(result.speck.at, @at)
    and result.speck.fate is none
    and result.speck.storm == @storm
  claim suits_the_air(result.speck.body, @storm.air(@at))
  claim result.speck.body.water > 0 or @storm.air(@at).temperature <= 0
  claim if @lender is some(lender) { identical(Frozen.of(result.speck.body), lender.body) }
  claim if @lender is none { result.speck.body.is_frozen() == (@kind == :crystal) }

  // A past that it takes from another is marked as borrowed, and no other is.
  claim result.borrowed_until() == if @lender is none { none } else { some(result.speck.seconds()) }
  claim not result.is_from_base

  if @lender is some(lender) {
    return Journey.retraced(@storm, lender.seed, lender.ticks).borrower_at(@at, @seed)
  }

  radius = (@radius * 1e6).to_int_clamped(1, largest_drop)
  if @kind == :crystal { return grown_crystal(@storm, @seed, @at, radius) }

  // It's still liquid, so its freezing point can't have been reached yet.
  colder = (@storm.air(@at).temperature - 1).clamp(-380, -40)
  body = Body(radius, freezing_point_of(@seed, warmest: colder))
  Journey(Speck(@storm, @seed, @at, body))
}

// Starts a crystal on the spot, and lets it grow there until it's this large.
fn grown_crystal(storm: Storm, seed: Int, at: Point, radius: Thickness) -> Journey {
  require storm.air(at).is_saturated() and storm.air(at).temperature <= -40
  claim terminates
  claim identical(result.speck.at, at) and result.speck.fate is none and result.speck.storm == storm
  claim result.speck.body.ice.radius >= radius and result.speck.body.water == 0
  claim result.borrowed_until() is none and not result.is_from_base

  var journey = Journey.of_crystal(storm, seed, at)
  while journey.speck.body.ice.radius < radius {
    decreases radius - journey.speck.body.ice.radius
    invariant journey.speck.body.water == 0
    invariant journey.speck.body.is_frozen() or journey.speck.is_unformed()

    spec smaller = journey.speck.body.ice.radius
    journey.linger()
    prove journey.speck.body.ice.radius > smaller
  }

  journey
}
