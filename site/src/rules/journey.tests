import ./ice { Texture }
import ./story

import ./storm { today }

// `is_resumed` is whether only dry air came between this and another spell of the same ice.
data Spell { texture: Texture, from: Int, to: Int, grown: Int, is_resumed: Bool }

// Finds a droplet's spells of growth by watching its ice at every tick, and not from its record.
fn watched_spells(storm: Storm, seed: Int) -> List<Spell> {
  var speck = Speck.born(storm, seed), spells = List<Spell>()
  var has_melted = false, has_waited = false
  while speck.fate is none {
    (second, radius) = (speck.seconds(), speck.body.ice.radius)
    speck.tick()
    grown = speck.body.ice.radius - radius
    if grown < 0 { has_melted = true }
    if grown == 0 { has_waited = true }
    if grown <= 0 { continue }

    texture = speck.body.ice.layers.last()?.texture else panic("it has just grown")
    is_alike = spells.last()?.texture == texture and not has_melted
    if is_alike and not has_waited {
      spells[spells.size - 1].to = second
      spells[spells.size - 1].grown += grown
    } else {
      spells.push(Spell { texture, from: second, to: second, grown, is_resumed: is_alike })
    }

    has_melted = false
    has_waited = false
  }

  spells
}

test "the stages are just the unbroken spells in which one kind of ice grew" (
  storm: Storm,
  seed: u16,
) {
  var journey = Journey(Speck.born(storm, seed))
  journey.travel(15_000)
  recorded = journey.speck.body.ice.stages.map(stage => Spell {
    texture: stage.texture,
    from: stage.from.second,
    to: stage.to.second,
    grown: stage.grown,
    is_resumed: story.reason_for(stage).contains("paused in dry air"),
  })

  expect recorded == watched_spells(storm, seed)
}

test "a stage that goes on past the meeting is marked on both sides, and not across the jump" {
  lender = Journey.retraced(today, 2755, 1_000)
  met = lender.speck.at + Point { x: 100.0 }
  var journey = lender.twin_at(met, 1)
  journey.travel(3)

  // That's 33:20, in a stage that began at 28:44.
  (borrowed, own) = journey.parts_of(7)
  expect borrowed == lender.path[862..1_000].map(step => step.at)
  expect own.size == 3 and own[0] == met
  expect journey.parts_of(6).1.is_empty() and lender.parts_of(7).0.is_empty()
}
