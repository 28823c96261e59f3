import ./air { Air }

const warm_cloud = Air { temperature: 80, humidity: 100, water: 1500 }
const dry_day = Air { temperature: 200, humidity: 50, water: 0 }
const wet_core = Air { temperature: -120, humidity: 100, water: 3000 }
const cold_flank = Air { temperature: -250, humidity: 100, water: 1000 }
const anvil = Air { temperature: -500, humidity: 100, water: 0 }

fn Body.spend(edit self, ticks: Int, air: Air) {
  for _ in 0..ticks { @weather(air, 0, 0) }
}

fn Body.textures(self) -> List<Texture> { @ice.layers.map(layer => layer.texture) }

test "a droplet grows into a raindrop in cloud, and dries up outside it" {
  var body = Body(10_000, -100)
  expect body.form() == :droplet
  body.spend(600, warm_cloud)
  expect body.form() == :raindrop
  body.spend(5000, dry_day)
  expect body.is_gone()
}

test "a drop stays liquid below zero, down to its own freezing point" {
  var body = Body(500_000, -121)
  body.spend(1, wet_core)
  expect not body.is_frozen()
  body.spend(1, Air { ..wet_core, temperature: -121 })
  expect body.textures() == [:frozen_drop]
}

test "a droplet that freezes in the anvil becomes snow, and falls slowly" {
  var body = Body(20_000, -380)
  body.spend(600, anvil)
  expect body.form() == :snow and body.textures() == [:frozen_drop, :frost]
  expect 0.8 < body.fall_speed() < 1.5
}

test "a frozen raindrop becomes graupel and then hail, with a layer for each kind of air" {
  var body = Body(1_000_000, -100)
  body.spend(10, cold_flank)
  expect body.form() == :graupel
  body.spend(200, wet_core)
  body.spend(50, cold_flank)
  expect body.form() == :hail
  expect body.textures() == [:frozen_drop, :cloudy, :clear, :cloudy]
}

test "ice that melts completely is a raindrop, which can freeze again" {
  var body = Body(1_000_000, -100)
  body.spend(10, cold_flank)
  while body.is_frozen() { body.spend(1, warm_cloud) }
  expect body.form() == :raindrop
  body.spend(1, cold_flank)
  expect body.ice.stages.map(stage => stage.has_melted_away()) == [true, true, false]
}

test "things fall at about their measured speeds" {
  // Gunn and Kinzer timed drops of 1, 2 and 5 mm at 4.0, 6.5 and 9.1 m/s.
  expect Body(500_000, -100).fall_speed().is_near(4.0, 0.6)
  expect Body(1_000_000, -100).fall_speed().is_near(6.5, 0.6)
  expect Body(2_500_000, -100).fall_speed().is_near(9.1, 0.6)
  expect rates.ice_fall_speed(10.0, 0.0).is_near(20.0, 2.0)
}

// Ice of this radius, inside the meltwater of a drop of that one.
fn half_melted(core: Thickness, water: DropRadius) -> Body {
  var ice = Ice()
  ice.grow(:frozen_drop, core + 1, Mark { second: 0, height: 0, temperature: -100 })
  ice.melt(1)
  Body { freezing_point: -100, water, ice }
}

test "meltwater freezes onto its ice at once, even in dry air, and can melt again" {
  cold = Air { temperature: -50, humidity: 60, water: 0 }
  var body = half_melted(1_000_000, 1_000_000)
  body.spend(1, cold)

  // The cube root of 2 is 1.25992105.
  expect body.water == 0 and body.ice.layers.map(it => it.thickness) == [1_000_000, 259_922]
  expect body.textures() == [:frozen_drop, :refrozen]
  frozen = copy body
  body.spend(10, cold)
  expect body == frozen

  body.spend(1, warm_cloud)
  body.spend(1, cold)
  expect body.textures() == [:frozen_drop, :refrozen, :refrozen]
  while body.ice.radius > 1_000_000 { body.spend(1, warm_cloud) }
  expect body.ice.stages.map(stage => stage.has_melted_away()) == [false, true, true]
}

test "just above zero, half-melted ice goes on melting" {
  var body = half_melted(1_000_000, 1_000_000)
  body.spend(1, Air { temperature: 1, humidity: 60, water: 0 })
  expect body.ice.radius < 1_000_000 and body.water > 1_000_000 and body.ice.stages.size == 1
}

test "a drop whose ice has all melted waits for its own freezing point" {
  var body = Body(500_000, -120)
  body.spend(1, cold_flank)
  while body.is_frozen() { body.spend(1, warm_cloud) }
  before = body.radius()
  body.spend(5, Air { ..warm_cloud, temperature: -50 })
  expect not body.is_frozen() and body.radius() > before
  body.spend(1, wet_core)
  expect body.ice.stages.map(stage => stage.texture) == [:frozen_drop, :frozen_drop]
}

type Spell = warm(ticks: u8) | cold(ticks: u8, tenths_below_zero: u8, is_saturated: Bool)

test "ice never gets narrower in freezing air, whatever its past" (
  radius: DropRadius,
  spells: List<Spell>,
) {
  var body = Body(radius, -40)
  body.spend(20, cold_flank)
  for spell in spells {
    match spell {
      :warm(ticks) => body.spend(ticks, warm_cloud)
      :cold(ticks, below, is_saturated) => for _ in 0..ticks {
        (had_ice, before) = (body.is_frozen(), body.radius())
        humidity = if is_saturated { 100 } else { 60 }
        body.spend(1, Air { temperature: -Int(below), humidity, water: 1000 })
        if had_ice { expect body.radius() >= before and body.water == 0 }
      }
    }
  }
}

test "melting ice leaves seven tenths of its volume as water, and frost a tenth" {
  (texture, water) = each((Texture.clear, 887_904), (Texture.frost, 464_158))
  var ice = Ice()
  now = Mark { second: 0, height: 0, temperature: -100 }
  ice.grow(:frozen_drop, 1, now)
  ice.grow(texture, 999_999, now)
  var body = Body { freezing_point: -100, water: 0, ice }
  body.melt(1_000_000)

  // The cube roots of 0.7 and 0.1 are 0.8879040 and 0.4641589.
  expect body.water == water and not body.is_frozen()
}

test "a drop is exact on both sides of a whole cube, where a float can't tell" (size: DropRadius) {
  expect drop_of(volume_of(size)) == size
  if size > 0 { expect drop_of(volume_of(size) - 1) == size - 1 }
  expect drop_of(volume_of(largest_drop + size)) == largest_drop
}

type Core = Int where 1 <= it <= 50_000_000
type Warmth = Int where 1 <= it <= 600

test "melting never makes a speck look wider" (core: Core, water: DropRadius, temperature: Warmth) {
  var body = half_melted(core, water)
  for _ in 0..50 {
    if not body.is_frozen() { break }
    before = body.radius()
    body.spend(1, Air { ..dry_day, temperature })

    // The width that's shown is a float, which may be off in its last digit.
    expect body.radius() <= before * (1.0 + 1e-15)
  }
}

test "one tick of dry air ends a stage, and makes none of its own" {
  var body = Body(1_000_000, -100)
  for second in [0, 2, 4] { body.weather(cold_flank, second, 0) }
  expect body.form() == :graupel and body.textures() == [:frozen_drop, :cloudy]

  before = copy body
  body.weather(Air { temperature: -200, humidity: 99, water: 0 }, 6, 0)
  expect body.radius() == before.radius() and body.ice.stages == before.ice.stages

  for second in [8, 10] { body.weather(cold_flank, second, 0) }
  expect body.textures() == [:frozen_drop, :cloudy, :cloudy]
  expect body.ice.stages.map(it => (it.from.second, it.to.second)) == [(0, 0), (2, 4), (8, 10)]
}
