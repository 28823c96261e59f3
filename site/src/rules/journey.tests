import ./ice { Texture }
import ./story

import ./storm { opening_storm }

// `is_resumed` is whether only dry air came between this and another spell of the same ice.
data Spell { texture: Texture, from: Int, to: Int, grown: Int, is_resumed: Bool }

// Finds a droplet's spells of growth by watching its ice at every tick, and not from its record.
fn watched_spells(storm: Storm, seed: Int) -> List<Spell> {
  var speck = Speck.born(storm, seed), spells = List<Spell>()
  var has_melted = false, has_waited = false
  while speck.fate is none {
    (second, radius) = (speck.seconds(), speck.body.ice.radius)
    speck.tick()
    grown = speck.body.ice.radius - radius
    if grown < 0 { has_melted = true }
    if grown == 0 { has_waited = true }
    if grown <= 0 { continue }

    texture = speck.body.ice.layers.last()?.texture else panic("it has just grown")
    is_alike = spells.last()?.texture == texture and not has_melted
    if is_alike and not has_waited {
      spells[spells.size - 1].to = second
      spells[spells.size - 1].grown += grown
    } else {
      spells.push(Spell { texture, from: second, to: second, grown, is_resumed: is_alike })
    }

    has_melted = false
    has_waited = false
  }

  spells
}

test "the stages are just the unbroken spells in which one kind of ice grew" (
  storm: Storm,
  seed: u16,
) {
  var journey = Journey(Speck.born(storm, seed))
  journey.travel(15_000)
  recorded = journey.speck.body.ice.stages.map(stage => Spell {
    texture: stage.texture,
    from: stage.from.second,
    to: stage.to.second,
    grown: stage.grown,
    is_resumed: story.reason_for(stage).contains("paused in dry air"),
  })

  expect recorded == watched_spells(storm, seed)
}

test "a stage that goes on past the meeting is marked on both sides, and not across the jump" {
  lender = Journey.retraced(opening_storm, 2755, 1_000)
  met = lender.speck.at + Point { x: 100.0 }
  var journey = lender.borrower_at(met, 1)
  journey.travel(3)

  // That's 33:20, in a stage that began at 28:44.
  (borrowed, own) = journey.parts_of(7)
  expect borrowed == lender.path[862..1_000].map(step => step.at)
  expect own.size == 3 and own[0] == met
  expect journey.parts_of(6).1.is_empty() and lender.parts_of(7).0.is_empty()
}

// Goes back to each of a journey's stages, and then on to its end. `was` gives the speck at any
// age.
fn check_going_back(ended: Journey, was: fn(Int) -> Speck) {
  for position, stage in ended.speck.body.ice.stages {
    var again = ended.before_stage(position)
    tick = stage.from.second / 2
    expect again.speck == was(tick) and again.path == ended.path[..=tick]
    expect again.speck.body.ice.stages.size == position and again.seed() == ended.speck.seed
    again.travel(1)
    expect again.speck.body.ice.stages.get(position)?.from == stage.from
    again.travel(15_000)
    expect again == ended
  }
}

// The speck at each tick from now to its end, found with no journey.
fn life_of(take speck: Speck) -> List<Speck> {
  var life: List<Speck> = [speck]
  while speck.fate is none {
    speck.tick()
    life.push(speck)
  }

  life
}

test "going back finds the droplet just as it was, and it ends as before" (
  storm: Storm,
  seed: u16,
) {
  set_time_limit(2m)
  life = life_of(Speck.born(storm, seed))
  check_going_back(Journey.retraced(storm, seed, 15_000), tick => life[tick])
}

test "going back into a borrowed past finds its lender, and meets the same speck again" {
  // The seventh stage begins at tick 680, so it's met just before that, then, and just after.
  met = each(0, 1, 679, 680, 681, 1_000)
  lent = life_of(Speck.born(opening_storm, 2755))
  at = lent[met].at + Point { x: 100.0, y: -50.0 }
  life = lent[..met] + life_of(lent[met].borrower_at(at, 1))
  var journey = Journey.retraced(opening_storm, 2755, met).borrower_at(at, 1)
  journey.travel(15_000)
  expect not journey.speck.body.ice.stages.is_empty()
  check_going_back(journey, tick => life[tick])
}

test "before its first frost a close-up's crystal is vapor, and it grows on the spot again" {
  at = Point { x: 12_900.0, y: 7_500.0 }
  var journey = Journey.of_crystal(opening_storm, 7, at), life: List<Speck> = []
  for _ in 0..20 {
    life.push(journey.speck)
    journey.linger()
  }

  life.append(life_of(journey.speck))
  journey.travel(15_000)
  check_going_back(journey, tick => life[tick])

  vapor = journey.before_stage(0).speck
  expect story.name_of(vapor.body) == "Water vapor" and vapor.at == at and life[20].at == at
  expect story.news_of(vapor) == "Forming. Vapor is about to freeze onto a grain of dust."
}
