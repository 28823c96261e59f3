// The speck that the visitor is traveling with, and the path that it has taken.
import ./body { Form }
import ./ice { Mark }
import ./past { Past, lived }
import ./point { Point }
import ./rates { tick_seconds }
import ./speck { Speck, droplet_after, stays_ended }
import ./storm { Storm }

pub data Waypoint { at: Point, second: Int, form: Form }

// `start` is the speck as its life began, or its lender if its past is borrowed.
pub type Journey {
  pub readonly start: Speck,
  pub readonly past: Past = :own,
  pub readonly speck: Speck,
  pub readonly path: List<Waypoint>,
  // Whether it was born at the cloud's base, so that its number finds it again in any storm.
  pub readonly is_from_base: Bool = false,
}
  claim if @is_from_base {
    identical(@start, Speck.born(@speck.storm, @speck.seed)) and @past is :own
  }
  claim @start.ticks == 0 and @start.body.ice.stages.is_empty()
  claim match @past {
    :own => true
    :grown(until) => until >= 0
      and grows_ice(@start.storm, @start.at)
      and (@speck.ticks > until or identical(@speck.at, @start.at))
    :borrowed(until, _, _) => until >= 0
  }
  // All that becomes of it follows from how it started and how many ticks have passed. So nothing
  // that the visitor does can reach it, and nor can the length of a frame.
  claim @speck.ticks >= 0 and identical(@speck, lived(@start, @past, @speck.ticks))
  claim every tick in 0..@speck.ticks { lived(@start, @past, tick).fate is none }
  // It's the same speck, in the same storm, from start to end, apart from a past that it borrows.
  claim @speck.storm == @start.storm
  claim @speck.seed == match @past {
    :borrowed(until, _, seed) if @speck.ticks >= until => seed
    else => @start.seed
  }
  // The path has one waypoint for each tick of its life, and each is just where and what those
  // ticks had made it.
  claim @path.size == @speck.ticks + 1
  claim every tick, step in @path { step.second == tick * tick_seconds }
  claim every tick, step in @path { shows(step, lived(@start, @past, tick)) }
  // Each stage began and ended on that path, at the time, height and temperature that it gives.
  claim every stage in @speck.body.ice.stages {
    is_on(@speck.storm, @path, stage.from)
      and is_on(@speck.storm, @path, stage.to)
      and stage.from.second <= stage.to.second < @speck.ticks * tick_seconds
  }
  // And each ended before the next began.
  claim every at in 1..@speck.body.ice.stages.size {
    @speck.body.ice.stages[at - 1].to.second < @speck.body.ice.stages[at].from.second
  }
  // When each began, the speck had just the stages before it.
  claim every at, stage in @speck.body.ice.stages {
    lived(@start, @past, stage.from.second / tick_seconds).body.ice.stages.size == at
  }
  // Freezing takes a moment. Any other stage was in air that makes ice grow, from start to end.
  claim every stage in @speck.body.ice.stages {
    if stage.texture is :frozen_drop | :refrozen {
      stage.from == stage.to
    } else {
      every tick, step in @path {
        if stage.from.second <= tick * tick_seconds <= stage.to.second {
          grows_ice(@speck.storm, step.at)
        }
      }
    }
  }

spec fn grows_ice(storm: Storm, at: Point) -> Bool {
  storm.air(at).temperature <= 0 and storm.air(at).humidity == 100
}

spec fn is_on(storm: Storm, path: [Waypoint], mark: Mark) -> Bool {
  tick = mark.second / tick_seconds
  0 <= tick < path.size
    and path[tick].second == mark.second
    and was_made_at(storm, mark, path[tick].at)
}

spec fn was_made_at(storm: Storm, mark: Mark, at: Point) -> Bool {
  mark.height == at.y.round().to_int_clamped() and mark.temperature == storm.air(at).temperature
}

spec fn shows(step: Waypoint, speck: Speck) -> Bool {
  identical(step.at, speck.at)
    and step.form == if speck.is_unformed() { :snow } else { speck.body.form() }
}

pub spec fn is_same_life(one: Journey, other: Journey) -> Bool {
  identical(one.start, other.start) and identical(one.past, other.past)
}

// Whether these are the same journey, or both none, and the second has gone at least as far.
pub spec fn is_further_on(earlier: Journey?, later: Journey?) -> Bool {
  match (earlier, later) {
    (some(was), some(now)) => is_same_life(was, now) and now.speck.ticks >= was.speck.ticks
    else => earlier is none and later is none
  }
}

// A speck has only one end, however its ticks were shared out among frames, paces and skips.
pub proof fn ends_the_same_way(one: Journey, other: Journey) {
  require is_same_life(one, other), one.is_over(), other.is_over()
  claim identical(one.speck, other.speck)
}

// Meets a speck that has no past to show.
pub fn Journey.new(speck: Speck) -> Journey {
  require speck.ticks == 0 and speck.body.ice.stages.is_empty()
  claim result.past is :own

  Journey { start: speck, speck, path: [waypoint(speck)] }
}

// Meets a droplet as it's born at the cloud's base.
pub fn Journey.from_birth(storm: Storm, seed: Int) -> Journey {
  claim identical(result.start, Speck.born(storm, seed)) and result.speck.ticks == 0
  claim result.is_from_base and result.borrowed_until() is none

  Journey { ..Journey(Speck.born(storm, seed)), is_from_base: true }
}

// Meets a crystal that's about to form at this point.
pub fn Journey.of_crystal(storm: Storm, seed: Int, at: Point) -> Journey {
  proved require grows_ice(storm, at)

  Journey { ..Journey(Speck.vapor(storm, seed, at)), past: :grown(0) }
}

// Meets a speck partway through its life, which is lived again to find its path.
pub fn Journey.retraced(storm: Storm, seed: Int, ticks: Int) -> Journey {
  claim identical(result.speck, droplet_after(storm, seed, ticks))
  claim result.is_from_base and result.borrowed_until() is none

  var journey = Journey.from_birth(storm, seed)
  journey.travel(ticks)
  proof if journey.is_over() and ticks >= 0 {
    stays_ended(journey.start, journey.speck.ticks, ticks)
  }

  journey
}

// Lends this past to a borrower, which is met at another point nearby, and gives its journey.
pub fn Journey.borrower_at(self, at: Point, seed: Int) -> Journey {
  require @past is :own
  claim identical(result.path[..@speck.ticks], @path[..@speck.ticks])

  borrower = @speck.borrower_at(at, seed)
  path = @path[..@speck.ticks] + [waypoint(borrower)]
  Journey { start: @start, past: :borrowed(borrower.ticks, at, seed), speck: borrower, path }
}

// Has the speck spend another tick in the air where it is, before it's met.
pub fn Journey.linger(edit self) {
  require @past == :grown(@speck.ticks) and not @is_over()
  claim identical(@path[..old @path.size], old @path)

  @past = :grown(@speck.ticks + 1)
  @tick()
}

// If its past is another speck's, this is the second of its life at which it was met.
pub fn Journey.borrowed_until(self) -> Int? {
  if @past is :borrowed(until, _, _) { until * tick_seconds } else { none }
}

// The followed speck's own seed, which it's drawn from even while it's living a borrowed past.
pub fn Journey.seed(self) -> Int {
  if @past is :borrowed(_, _, seed) { seed } else { @start.seed }
}

pub fn Journey.is_over(self) -> Bool { @speck.fate is not none }

pub fn Journey.can_be_tried_again(self) -> Bool { @is_over() and @is_from_base }

// Where it was during the stage at this position in its record.
pub fn Journey.path_of(self, position: Size) -> List<Point> {
  require position < @speck.body.ice.stages.size
  spec recorded = @speck.body.ice.stages[position]
  claim (result.size - 1) * tick_seconds == recorded.to.second - recorded.from.second
  claim every tick, at in result {
    identical(at, @path[recorded.from.second / tick_seconds + tick].at)
  }

  // So the map never lacks a stage, or shows it at another height than the text gives.
  claim result.size > 0
    and was_made_at(@speck.storm, recorded.from, result[0])
    and was_made_at(@speck.storm, recorded.to, result[result.size - 1])

  stage = @speck.body.ice.stages[position]
  @path[stage.from.second / tick_seconds..=stage.to.second / tick_seconds].map(step => step.at)
}

// That stretch in two parts, the borrowed one and then its own. Nothing grew on the jump between.
pub fn Journey.parts_of(self, position: Size) -> (List<Point>, List<Point>) {
  require position < @speck.body.ice.stages.size
  spec began = @speck.body.ice.stages[position].from.second
  claim identical(result.0 + result.1, @path_of(position))
  claim every tick in 0..result.0.size + result.1.size {
    (tick < result.0.size) == (began + tick * tick_seconds < (@borrowed_until() else 0))
  }

  places = @path_of(position)
  seconds = (@borrowed_until() else 0) - @speck.body.ice.stages[position].from.second
  borrowed = (seconds / tick_seconds).clamp(0, places.size)
  (places[..borrowed], places[borrowed..])
}

// The journey as it was when the stage at this position began, just before any of its ice formed.
// Melting can't be undone, so the speck's life is lived again.
pub fn Journey.before_stage(self, position: Size) -> Journey {
  require position < @speck.body.ice.stages.size
  claim is_same_life(result, self) and result.is_from_base == @is_from_base and not result.is_over()
  claim result.speck.seconds() == @speck.body.ice.stages[position].from.second
  claim result.speck.body.ice.stages.size == position
  claim identical(result.path, @path[..=result.speck.ticks])

  speck = @past.handed_over(@start)
  var earlier = Journey {
    start: @start,
    past: @past,
    speck,
    path: [waypoint(speck)],
    is_from_base: @is_from_base,
  }

  earlier.travel(@speck.body.ice.stages[position].from.second / tick_seconds)
  earlier
}

pub fn Journey.travel(edit self, ticks: Int) {
  claim is_same_life(self, old self) and @is_from_base == old @is_from_base
  claim @is_over() or @speck.ticks == old @speck.ticks + max(0, ticks)
  claim old @speck.ticks <= @speck.ticks <= old @speck.ticks + max(0, ticks)
  claim identical(@path[..old @path.size], old @path)

  for _ in 0..ticks {
    if @is_over() { return }
    @tick()
  }
}

fn Journey.tick(edit self) {
  proved require not @is_over()

  spec was = @speck
  @speck = @past.next(@speck)

  // A stage that's new or longer gained only this tick, at the end of the path so far.
  prove identical(@path[was.ticks].at, was.at)
  prove every at, stage in @speck.body.ice.stages {
    if was.body.ice.stages.get(at) is some(earlier) {
      is_longer = stage.to.second == was.seconds() <= earlier.to.second + tick_seconds
      stage.from == earlier.from
        and stage.texture == earlier.texture
        and (stage.to == earlier.to or is_longer)
    } else {
      stage.from.second == was.seconds() and stage.to == stage.from
    }
  }

  @path.push(waypoint(@speck))
}

// A crystal's path is a crystal's from its first point.
fn waypoint(speck: Speck) -> Waypoint {
  form: Form = if speck.is_unformed() { :snow } else { speck.body.form() }
  Waypoint { at: speck.at, second: speck.seconds(), form }
}
