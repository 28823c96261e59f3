// How a speck came to be where the visitor met it, which is enough to live its whole life again.
import ./point { Point }
import ./speck { Speck, after_a_tick, after_ticks }

// `until` is its age in ticks when it was met. A close-up's crystal has grown on the spot. A
// borrowed past is the life of another speck, the lender. After it, the borrower is at its own
// point and meets its own gusts.
pub type Past = own | grown(until: Int) | borrowed(until: Int, at: Point, seed: Int)

// What a speck that starts life like this, and has this past, is at this age.
pub spec fn lived(start: Speck, past: Past, ticks: Int) -> Speck {
  match past {
    :grown(until) if ticks <= until => lingered(start, ticks)
    :grown(until) => after_ticks(lingered(start, until), ticks - until)
    :borrowed(until, at, seed) if ticks >= until =>
      after_ticks(after_ticks(start, until).borrower_at(at, seed), ticks - until)
    else => after_ticks(start, ticks)
  }
}

spec fn lingered(start: Speck, ticks: Int) -> Speck {
  if ticks <= 0 { start } else { after_lingering(lingered(start, ticks - 1)) }
}

fn after_lingering(take speck: Speck) -> Speck {
  speck.linger()
  speck
}

// What the speck is a tick later.
pub fn Past.next(self, take speck: Speck) -> Speck {
  if self is :grown(until) and speck.ticks < until { return after_lingering(speck) }
  @handed_over(after_a_tick(speck))
}

// Puts the borrower in its lender's place, if this is the moment.
pub fn Past.handed_over(self, take speck: Speck) -> Speck {
  if self is :borrowed(until, at, seed) and speck.ticks == until {
    speck.borrower_at(at, seed)
  } else {
    speck
  }
}
