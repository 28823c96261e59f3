// One speck of water or ice, carried through the storm a tick at a time.
import ./air { Air }
import ./body { Body, FreezingPoint, largest_drop }
import ./curves { blend, chance, scramble, wander }
import ./ice { Mark }
import ./point { Point }
import ./rates { tick_seconds }
import ./storm { Storm, cloud_base }

// The first four are what it landed as.
pub type Fate = hail | graupel | snow | rain | evaporated | blown_away

pub fn Fate.is_landing(self) -> Bool { self is not :evaporated | :blown_away }

const gust_speed = 5.0
const gust_seconds = 110.0

// `seed` picks the gusts that it will meet. `fate` is none until its journey is over.
pub type Speck {
  pub readonly storm: Storm,
  pub readonly seed: Int,
  pub readonly at: Point,
  last_move: Point = Point {},
  pub readonly body: Body,
  pub readonly ticks: Int = 0,
  pub readonly fate: Fate? = none,
}
  // However it was met, whatever has landed as hail is on the ground, with ice 5 mm wide or more.
  claim if @fate == :hail { @at.y <= 0.0 and 2 * @body.ice.radius >= 5_000_000 }
  // Whatever has landed as graupel has less.
  claim if @fate == :graupel { 2 * @body.ice.radius < 5_000_000 }
  // It never leaves its storm.
  claim every method { @storm == old @storm }

pub fn Speck.new(storm: Storm, seed: Int, at: Point, body: Body) -> Speck {
  // No speck is made up with liquid that couldn't be there, even just to give it a past.
  proved require suits_the_air(body, storm.air(at))

  Speck { storm, seed, at, body }
}

// A droplet that has just condensed, somewhere along the cloud's base. It's the same in any storm.
pub fn Speck.born(storm: Storm, seed: Int) -> Speck {
  at = Point { x: blend(8_400.0, 15_400.0, chance(seed, 1)), y: cloud_base + 60.0 }
  radius = blend(5_000.0, 60_000.0, chance(seed, 5).powi(2)).to_int_clamped(1, largest_drop)
  Speck { storm, seed, at, body: Body(radius, freezing_point_of(seed)) }
}

// The vapor from which a crystal is about to form at this point.
pub fn Speck.vapor(storm: Storm, seed: Int, at: Point) -> Speck {
  Speck { storm, seed, at, body: Body(0, -40) }
}

pub fn Speck.is_unformed(self) -> Bool { @ticks == 0 and @body.is_gone() }

// Most droplets hold a speck of dust that starts the ice early, and a few are nearly pure.
// This draws from those that freeze at `warmest` or below.
pub fn freezing_point_of(seed: Int, warmest: FreezingPoint = -40) -> FreezingPoint {
  frozen_share = (F64(max(0, -60 - warmest)) / 320.0).sqrt()
  purity = blend(frozen_share, 1.0, chance(seed, 2))
  blend(-60.0, -380.0, purity.powi(2)).to_int_clamped(-380, warmest)
}

// A borrower has had its lender's life so far, but is at another point and meets its own gusts.
pub fn Speck.borrower_at(self, at: Point, seed: Int) -> Speck {
  Speck { storm: @storm, seed, at, body: @body, ticks: @ticks }
}

// Spends a tick in the air where it is, without moving. This gives a past to one that has none.
pub fn Speck.linger(edit self) {
  if @fate is not none { return }
  if @is_unformed() {
    @body = Body.crystal(Mark { second: 0, height: @height(), temperature: @air().temperature })
  } else {
    @body.weather(@air(), @seconds(), @height())
  }

  @ticks += 1
}

pub fn Speck.air(self) -> Air { @storm.air(@at) }

pub fn Speck.is_freezing_rain(self) -> Bool { @fate == :rain and @air().temperature <= 0 }

pub fn Speck.seconds(self) -> Int { @ticks * tick_seconds }

pub fn Speck.height(self) -> Int { height_of(@at) }

// The radius from which its width is given, in millimeters.
pub fn Speck.measured_radius(self) -> F64 {
  // Hail or graupel on the ground is just as wide as its layers add up to. All else counts its
  // water.
  spec layers = @body.ice.layers.sum(layer => layer.thickness)
  claim identical(
    result,
    if @fate == :hail or @fate == :graupel { F64(layers) / 1e6 } else { @body.radius() },
  )

  // However it's measured, what's too small to count as hail is never wider than what counts.
  claim if @fate == :graupel { 2.0 * result <= 5.0 }
  claim if @fate == :hail { 2.0 * result >= 5.0 }

  if @fate is some(:hail | :graupel) { F64(@body.ice.radius) / 1e6 } else { @body.radius() }
}

fn height_of(at: Point) -> Int { at.y.round().to_int_clamped() }

// Where to draw it when this share of a tick has gone by, so that it glides and doesn't hop.
pub fn Speck.position(self, share: F64) -> Point {
  if @fate is none { @at - @last_move * (1.0 - share) } else { @at }
}

// In meters a second. Things fall faster up high, where the air is thin.
pub fn Speck.velocity(self) -> Point {
  time = F64(@seconds()) / gust_seconds
  gust = Point { x: wander(scramble(@seed, 3), time), y: wander(scramble(@seed, 4), time) }
  fall = @body.fall_speed() * (1.0 + @at.y / 16_000.0)
  @storm.wind(@at) + gust * gust_speed - Point { y: fall }
}

// The air where it is changes it, and then the wind moves it.
pub fn Speck.tick(edit self) {
  spec was = old self
  claim if was.fate is none {
    identical(@body, weathered(was.body, was.storm.air(was.at), was.seconds(), was.height()))
  } else {
    identical(self, was)
  }

  claim if was.fate is none { @ticks == was.ticks + 1 and @fate == fate_of(@body, @at) }

  if @fate is not none { return }
  @body.weather(@air(), @seconds(), @height())
  moved = @at + @velocity() * F64(tick_seconds)
  next = Point { x: moved.x.clamp(0.0, storm.width), y: moved.y.clamp(0.0, storm.height) }
  @last_move = next - @at
  @at = next
  @ticks += 1
  @fate = fate_of(@body, @at)
}

pub spec fn after_ticks(start: Speck, ticks: Int) -> Speck {
  if ticks <= 0 { start } else { after_a_tick(after_ticks(start, ticks - 1)) }
}

pub fn after_a_tick(take speck: Speck) -> Speck {
  speck.tick()
  speck
}

pub proof fn stays_ended(start: Speck, ticks: Int, later: Int) {
  require 0 <= ticks <= later, after_ticks(start, ticks).fate is not none
  claim identical(after_ticks(start, later), after_ticks(start, ticks))

  if later > ticks { stays_ended(start, ticks, later - 1) }
}

// What the droplet with this seed has become, this many ticks after it was born.
pub spec fn droplet_after(storm: Storm, seed: Int, ticks: Int) -> Speck {
  after_ticks(Speck.born(storm, seed), ticks)
}

// Whether its storm, its seed and its age are enough to find it again.
pub spec fn is_retraceable(speck: Speck) -> Bool {
  speck.ticks >= 0 and identical(speck, droplet_after(speck.storm, speck.seed, speck.ticks))
}

// Whether any liquid that it has could stay liquid in that air.
pub spec fn suits_the_air(body: Body, air: Air) -> Bool {
  coldest = if body.ice.radius > 0 { 0 } else { body.freezing_point }
  body.water == 0 or air.temperature > coldest
}

spec fn weathered(body: Body, air: Air, second: Int, height: Int) -> Body {
  var after = body
  after.weather(air, second, height)
  after
}

fn fate_of(body: Body, at: Point) -> Fate? {
  // Whatever reaches the ground lands as what it is.
  spec has_landed = at.y <= 0.0 and not body.is_gone()
  claim (result == :hail) == (has_landed and body.form() == :hail)
  claim (result == :graupel) == (has_landed and body.form() == :graupel)
  claim (result == :snow) == (has_landed and body.form() == :snow)
  claim (result == :rain) == (has_landed and body.ice.radius <= body.water)

  // A journey goes on just as long as there's something left, inside all four edges of the slice.
  spec has_left = at.x <= 0.0 or at.x >= storm.width or at.y <= 0.0 or at.y >= storm.height
  claim (result is none) == not (body.is_gone() or has_left)

  if body.is_gone() { return :evaporated }
  if at.y <= 0.0 {
    return match body.form() {
      :droplet | :raindrop => :rain
      :snow => :snow
      :graupel => :graupel
      :hail => :hail
    }
  }

  if storm.is_outside(at) { :blown_away } else { none }
}
