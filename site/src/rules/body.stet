// What a speck is made of, and how the air changes it.
import ./air { Air }
import ./ice { Ice, Mark, Nanometers, Stage, Texture, Thickness }
import ./rates

part form

// A drop with a larger radius than this would be torn apart as it fell.
pub const largest_drop = 2_500_000
claim 2 * largest_drop == 5_000_000

// Smaller ice is too light to hit droplets, which slip around it.
const smallest_collector = 120_000

// Below this many milligrams a cubic meter, there are too few droplets to matter.
pub const least_water = 150

// Cloud water stays liquid below 0 °C, until it's cold enough for the dust in it to start the ice.
// At -38 °C it needs no dust.
pub type FreezingPoint = Int where -380 <= it <= -40

pub type DropRadius = Int where 0 <= it <= largest_drop

pub type Change =
  | gathering
  | evaporating
  | freezing
  | refreezing
  | icing(Texture)
  | drifting
  | melting

// `water` is the radius of the drop that its liquid makes. On ice, that's a coat of meltwater.
pub type Body {
  pub readonly freezing_point: FreezingPoint,
  pub readonly water: DropRadius,
  pub readonly ice: Ice,
  // Whether its ice is a snowflake, or what's left of one. form.stet has the rule.
  pub readonly is_flake: Bool = false,
}
  // Water on ice has come from melting, which ended the latest stage.
  claim if @water > 0 and @ice.radius > 0 { @ice.stages[@ice.stages.size - 1].melted > 0 }
  // The record begins with a drop that froze, or a crystal's frost. Any later core is a frozen
  // drop.
  claim if @ice.stages.first() is some(first) { first.texture is :frozen_drop | :frost }
  claim if @ice.layers.first() is some(core) { core.stage == 0 or core.texture == :frozen_drop }

pub fn Body.new(water: DropRadius, freezing_point: FreezingPoint) -> Body {
  Body { freezing_point, water, ice: Ice() }
}

// The first frost that vapor leaves on a grain of dust. It has never been a drop.
pub fn Body.crystal(now: Mark) -> Body {
  claim result.form() == :snow

  var ice = Ice()
  ice.grow(:frost, 6_000, now)
  Body { freezing_point: -40, water: 0, ice, is_flake: true }
}

pub fn Body.is_frozen(self) -> Bool { @ice.radius > 0 }

pub fn Body.is_gone(self) -> Bool { @ice.radius == 0 and @water == 0 }

// What this air does to it.
pub fn Body.change_in(self, air: Air) -> Change {
  if not @is_frozen() {
    if air.temperature <= @freezing_point { return :freezing }
    return if air.is_saturated() { :gathering } else { :evaporating }
  }

  if air.temperature > 0 { return :melting }
  if @water > 0 { return :refreezing }
  if air.is_saturated() { :icing(texture_in(air, @ice.radius)) } else { :drifting }
}

// Whether it has liquid that can't stay liquid in this air.
pub fn Body.freezes_in(self, air: Air) -> Bool { @change_in(air) is :freezing | :refreezing }

// Freezing gives off heat. Where droplets arrive faster than the cold can take that heat away, they
// spread out and freeze slowly into clear ice. Otherwise they freeze as they hit, and trap air.
fn texture_in(air: Air, radius: Nanometers) -> Texture {
  if air.water < least_water or radius < smallest_collector { return :frost }
  if air.water >= -air.temperature * 14 { :clear } else { :cloudy }
}

// Spends one tick in this air.
pub fn Body.weather(edit self, air: Air, second: Int, height: Int) {
  spec was = old self
  spec is_drop = was.ice.radius == 0 and was.water > 0
  spec is_ice = was.ice.radius > 0
  spec is_wet_ice = is_ice and was.water > 0
  spec is_dry_ice = is_ice and was.water == 0
  spec is_moist = air.humidity == 100

  // A drop freezes whole at its freezing point. Until then it grows in moist air and dries in dry.
  claim if is_drop and air.temperature <= was.freezing_point {
    @ice.radius == was.water and @water == 0 and @ice.layers.last()?.texture == :frozen_drop
  }

  claim if is_drop and air.temperature > was.freezing_point {
    @ice == was.ice
      and if is_moist { @water > was.water or @water == largest_drop } else { @water < was.water }
  }

  // Ice melts above 0 °C. Otherwise, if it has no meltwater, it grows in moist air, and stays as it
  // is in dry.
  claim if is_ice and air.temperature > 0 { @ice.radius < was.ice.radius and @water > 0 }
  claim if is_dry_ice and air.temperature <= 0 {
    if is_moist { @ice.radius > was.ice.radius } else { self == was }
  }

  // The ice that melts leaves seven tenths of its volume as water, or a tenth if it's mostly frost.
  // That's to the nanometer below, and all of it stays, up to the size of the largest drop.
  claim if is_ice and air.temperature > 0 {
    tenths = if 2 * was.frost_depth() > was.ice.radius { 1 } else { 7 }
    liquid = cube(was.water) + (cube(was.ice.radius) - cube(@ice.radius)) * tenths / 10
    cube(@water) <= max(1, liquid) and (liquid < cube(@water + 1) or @water == largest_drop)
  }

  // Meltwater freezes onto its ice at once, in moist air or dry, as a stage of its own. The speck
  // keeps its width, to the next whole nanometer.
  claim if is_wet_ice and air.temperature <= 0 {
    here = Mark { second, height, temperature: air.temperature }
    grown = @ice.radius - was.ice.radius
    @water == 0
      and cube(@ice.radius - 1) < bulk(was) <= cube(@ice.radius)
      and @ice.stages
        == was.ice.stages + [Stage { texture: :refrozen, from: here, to: here, grown }]
  }

  // New ice is frost where it catches no droplets, and clear where there's at least 0.14 g/m³ of
  // water for each degree below zero. The record has where that happened.
  claim if is_dry_ice and air.temperature <= 0 and is_moist {
    catches_droplets = air.water >= 150 and was.ice.radius >= 120_000
    is_wet = air.water * 10 >= 140 * -air.temperature
    texture: Texture = if not catches_droplets { :frost } else if is_wet { :clear } else { :cloudy }
    @ice.layers.last()?.texture == texture
      and @ice.stages.last()?.to == Mark { second, height, temperature: air.temperature }
  }

  // The record only goes forward. No stage is lost or rewritten, and any new mark is here and now.
  claim carries_on(was.ice.stages, @ice.stages, Mark {
    second,
    height,
    temperature: air.temperature,
  })

  // Only cold, moist air carries a stage on, and never one of freezing, which takes a moment.
  claim every at, stage in @ice.stages {
    if at >= was.ice.stages.size or stage.to != was.ice.stages[at].to {
      if stage.texture is :frozen_drop | :refrozen {
        at >= was.ice.stages.size
      } else {
        air.temperature <= 0 and is_moist
      }
    }
  }

  // It becomes snow by freezing or growing frost, and stays snow for as long as it measures up.
  claim if @ice.radius != was.ice.radius {
    may_be_snow = was.form() == :snow or froze_or_grew_frost(was, self)
    (@form() == :snow) == (may_be_snow and measures_as_snow(self))
  }

  // Its freezing point is its own for life.
  claim @freezing_point == was.freezing_point

  // Whatever the rules above say, none of these may ever be seen.
  claim if air.temperature > 0 { @ice.radius <= was.ice.radius }
  claim if air.temperature > 0 and is_ice { bulk(self) <= bulk(was) and @water >= was.water }
  claim if air.temperature <= 0 { @ice.radius >= was.ice.radius }
  claim if air.temperature <= 0 and is_ice { bulk(self) >= bulk(was) and @water == 0 }
  claim if air.temperature <= -400 and is_drop { @water == 0 }
  claim if is_moist and not was.is_gone() { not @is_gone() }
  claim if @form() == :snow and was.form() != :snow { froze_or_grew_frost(was, self) }
  claim if @is_flake and not was.is_flake { froze_or_grew_frost(was, self) }

  if @is_gone() { return }
  now = Mark { second, height, temperature: air.temperature }
  radius = @radius()
  change = @change_in(air)
  was_snow = @is_snow()
  match change {
    :gathering => @water = min(largest_drop, @water + rates.drop_growth(radius, air))
    :evaporating => @water = max(0, @water - rates.evaporation(radius, air))
    :freezing => {
      @ice.grow(:frozen_drop, @water, now)
      @water = 0
    }
    :refreezing => @refreeze(now)
    :icing(texture) =>
      @ice.grow(texture, rates.ice_growth(texture, radius, @fall_speed(), air), now)
    :drifting => return
    :melting => @melt(rates.melting(radius, air))
  }

  @is_flake = @is_flake_after(change, was_snow)
}

// In the warm, stages can only melt. In the cold, one more may begin, or the latest may grow if it
// has missed no tick.
spec fn carries_on(before: [Stage], after: [Stage], now: Mark) -> Bool {
  is_kept = before.size <= after.size and every at, stage in before {
    kept = after[at]
    if now.temperature > 0 {
      kept == Stage { ..stage, melted: kept.melted } and kept.melted >= stage.melted
    } else if kept != stage {
      at == after.size - 1
        and kept == Stage { ..stage, to: now, grown: kept.grown }
        and kept.grown > stage.grown
        and now.second <= stage.to.second + rates.tick_seconds
    }
  }

  is_kept
    and after.size <= before.size + if now.temperature > 0 { 0 } else { 1 }
    and every stage in after[before.size..] {
      stage.from == now and stage.to == now and stage.melted == 0
    }
}

spec fn measures_as_snow(body: Body) -> Bool {
  body.ice.radius > body.water
    and 5 * body.frost_depth() > 3 * body.ice.radius
    and body.frost_depth() >= 4 * body.refrozen_depth()
}

spec fn froze_or_grew_frost(before: Body, after: Body) -> Bool {
  after.ice.radius > before.ice.radius
    and (before.ice.radius == 0 or after.ice.layers.last()?.texture == :frost)
}

// The cube of the radius of its ice and water together.
spec fn bulk(body: Body) -> Int { cube(body.ice.radius) + cube(body.water) }

spec fn cube(radius: Int) -> Int { radius * radius * radius }

fn Body.refreeze(edit self, now: Mark) {
  proved require @water > 0 and @is_frozen()
  claim @frost_depth() == old @frost_depth()
  claim @refrozen_depth() == old @refrozen_depth() + @ice.radius - old @ice.radius

  @ice.grow(:refrozen, coat_thickness(@ice.radius, @water), now)
  @water = 0
}

// How thickly a drop of this radius coats a ball of ice, rounded up so that no water is lost.
fn coat_thickness(core: Nanometers, drop: DropRadius) -> Thickness {
  require drop > 0
  claim cube(core + result - 1) < cube(core) + cube(drop) <= cube(core + result)
  claim if drop >= core { 4 * result > core }

  whole = volume_of(core) + volume_of(drop)
  var too_thin = 0, enough: Int = drop
  while enough - too_thin > 1 {
    // The gap is halved in whole numbers, since a float's cube root could round some water away.
    invariant cube(core + too_thin) < whole <= cube(core + enough)

    middle = (too_thin + enough) / 2
    if volume_of(core + middle) < whole { too_thin = middle } else { enough = middle }
  }

  enough
}

fn volume_of(radius: Int) -> i128 { i128(radius) * i128(radius) * i128(radius) }

// The meltwater clings to the ice, up to the size of the largest drop, and the rest is shed.
fn Body.melt(edit self, depth: Thickness) {
  claim if old @ice.radius > 0 { bulk(self) <= bulk(old self) and @water >= old @water }

  tenths: i128 = if 2 * @frost_depth() > @ice.radius { 1 } else { 7 }
  before = volume_of(@ice.radius)
  @ice.melt(depth)
  @water = max(1, drop_of(volume_of(@water) + (before - volume_of(@ice.radius)) * tenths / 10))
}

// The largest drop that this much water can make.
fn drop_of(volume: i128) -> DropRadius {
  require volume >= 0
  claim cube(result) <= volume and (volume < cube(result + 1) or result == largest_drop)

  // A float's cube root is quick but may be a little off, so whole numbers have the last word.
  var radius: Int = F64(volume).cbrt().to_int_clamped(0, largest_drop)
  while volume_of(radius) > volume { radius -= 1 }
  while radius < largest_drop and volume_of(radius + 1) <= volume { radius += 1 }
  radius
}

fn cubed(radius: Int) -> F64 { F64(radius) * F64(radius) * F64(radius) }

// The radius of its ice and water together, in millimeters.
pub fn Body.radius(self) -> F64 {
  if @water == 0 or @ice.radius == 0 { return F64(max(@water, @ice.radius)) / 1e6 }
  (cubed(@water) + cubed(@ice.radius)).cbrt() / 1e6
}

fn Body.frost_share(self) -> F64 { F64(@frost_depth()) / F64(max(1, @ice.radius)) }

// How fast it falls through still air at ground level, in meters a second.
pub fn Body.fall_speed(self) -> F64 {
  as_drop = rates.drop_fall_speed(F64(@water) / 1e6)
  if not @is_frozen() { return as_drop }
  max(as_drop, rates.ice_fall_speed(F64(@ice.radius) / 1e6, @frost_share()))
}
