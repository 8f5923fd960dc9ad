// The present, and the billion years that led to it. A whole world is kept only at each stop. Those
// between are found by making the same moves again.
import ./chronicle { Chronicle }
import ./rules/planet { Planet, Settings, steps_per_million_years }
import ./world { Move, World }

pub const steps_per_stop = 10 * steps_per_million_years
const steps_kept = 1000 * steps_per_million_years

// Nothing can be done to a planet while its past is showing.
pub type InThePast {}

// `stops` are oldest first, and `moves` has all that were made since the oldest. Only the proofs
// have `worlds`, which is every world that has been the present in this run.
pub type Timeline {
  birth: Planet,
  pub readonly present: World,
  pub readonly past: World? = none,
  pub readonly chronicle: Chronicle = Chronicle.new(),
  stops: List<World>,
  moves: List<Move> = [],
  worlds: ProofOnly<List<World>>,
}
  claim @stops.size > 0 and @stops[0].moves_made + @moves.size == @present.moves_made
  claim @worlds.size == @present.moves_made + 1 and is_among(@present, @worlds)
  claim @birth.steps == 0 and identical(@birth, @worlds[0].planet)
  // A past moment, chosen or replayed, is exactly the world that was.
  claim if @past is some(world) {
    is_among(world, @worlds) and @stops[0].moves_made <= world.moves_made < @present.moves_made
  }
  // A stop is the world as it first reached that age, before anything was done there.
  claim every stop in @stops {
    is_among(stop, @worlds)
      and every made in 0..stop.moves_made { @worlds[made].planet.steps < stop.planet.steps }
  }
  // Each move that's kept leads from the world that it was made in to the next.
  claim every made in @stops[0].moves_made..@present.moves_made {
    identical(@worlds[made].after(@moves[made - @stops[0].moves_made]), some(@worlds[made + 1]))
  }
  // In one run, the planet never gets younger.
  claim every j, earlier in @worlds {
    every k, later in @worlds { j > k or earlier.planet.steps <= later.planet.steps }
  }
  // There's a stop at each multiple of 10 million years, from the oldest until now.
  claim 0 <= @stops[0].planet.steps and @stops[0].planet.steps % steps_per_stop == 0
  claim every k, stop in @stops {
    stop.planet.steps == @stops[0].planet.steps + k * steps_per_stop
  }
  claim @stops.size == (@present.planet.steps - @stops[0].planet.steps) / steps_per_stop + 1
  claim 0 <= @present.planet.steps - @stops[0].planet.steps <= steps_kept

spec fn is_among(world: World, worlds: [World]) -> Bool {
  0 <= world.moves_made < worlds.size and identical(world, worlds[world.moves_made])
}

pub fn Timeline.new(take planet: Planet, settings: Settings) -> Timeline {
  require planet.steps == 0

  present = World { planet, settings }
  Timeline { birth: planet, stops: [present], worlds: proof_only([present]), present }
}

pub fn Timeline.showing(self) -> read World {
  if @past is some(world) { world } else { @present }
}

pub fn Timeline.make(edit self, move: Move) {
  // What a move leads to depends on the present world alone, however that came to be the present.
  claim if succeeds { identical((old @present).after(move), some(@present)) }
  claim if succeeds { identical(@worlds, old @worlds + [@present]) }
  claim fails == (old @past is not none or (old @present).after(move) is none)
  claim if fails { identical(self, old self) }

  // A stop goes only once it's over a billion years old.
  claim @oldest_stop() == old @oldest_stop()
    or @oldest_stop() - steps_per_stop < @present.planet.steps - 1000 * steps_per_million_years

  if @past is not none { fail InThePast {} }
  @chronicle.add(@present.make(move))
  @moves.push(move)
  @worlds = proof_only(@worlds + [@present])
  if move is not :step { return }

  if @present.planet.steps % steps_per_stop == 0 { @stops.push(@present) }
  if @stops[0].planet.steps < @present.planet.steps - steps_kept {
    @moves.remove_range(0, @stops[1].moves_made - @stops[0].moves_made)
    @stops.remove(0)
  }
}

pub fn Timeline.oldest_stop(self) -> Int { @stops[0].planet.steps }

// The ages of the stops, in steps. One that the present has only just reached isn't past until
// something more has happened.
pub fn Timeline.past_stops(self) -> List<Int> {
  @stops.filter_map(stop => if stop.moves_made < @present.moves_made {
    some(stop.planet.steps)
  } else {
    none
  })
}

// Shows the first past stop that's this many steps old or more, or else the present.
pub fn Timeline.look_at(edit self, steps: Int) {
  claim @only_looked(old self)

  // Any multiple of 10 million years since the oldest stop can be chosen, and is shown as it was
  // first reached.
  claim if steps % steps_per_stop == 0 and @oldest_stop() <= steps < @present.planet.steps {
    @past is some(world)
      and world.planet.steps == steps
      and every made in 0..world.moves_made { @worlds[made].planet.steps < steps }
  }

  @past =
    @stops.first_where(stop => stop.planet.steps >= steps and stop.moves_made < @present.moves_made)
}

// These two go to the next stop in each direction, even from part way through a replay.
pub fn Timeline.look_earlier(edit self) {
  claim @only_looked(old self)

  made = @showing().moves_made
  @past = @stops.last_where(stop => stop.moves_made < made) else return
}

pub fn Timeline.look_later(edit self) {
  claim @only_looked(old self)

  made = @showing().moves_made
  @past = @stops.first_where(stop => made < stop.moves_made < @present.moves_made)
}

pub fn Timeline.back_to_now(edit self) {
  claim @only_looked(old self) and @past is none

  @past = none
}

// Nothing has changed but which moment is showing.
spec fn Timeline.only_looked(self, before: Timeline) -> Bool {
  identical(self, Timeline { ..before, past: @past })
}

// The move that came next, if it's the past that's showing.
pub fn Timeline.next_move(self) -> Move? { @moves[(try @past?.moves_made) - @stops[0].moves_made] }

// Shows the world as it was one move later.
pub fn Timeline.replay_move(edit self) {
  require @past is not none
  claim @only_looked(old self)
  claim @showing().moves_made == old @showing().moves_made + 1

  move = @next_move() else panic("the past isn't showing")
  if edit @past is some(world) {
    _ = world.make(move) catch _ { panic("it was allowed the first time") }
    if world.moves_made == @present.moves_made { @past = none }
  }
}

// Makes the moment that's showing the present, and forgets what came after it.
pub fn Timeline.go_on(edit self) {
  claim identical(@present, old @showing()) and @past is none
  claim identical(@worlds, (old @worlds)[..=@present.moves_made])
  claim @oldest_stop() == old @oldest_stop()

  chosen = @past.take() else return
  @chronicle.go_back(@present.planet.steps, chosen.planet.steps)
  @present = chosen
  @moves.truncate(@present.moves_made - @stops[0].moves_made)
  @stops.truncate((@present.planet.steps - @stops[0].planet.steps) / steps_per_stop + 1)
  @worlds = proof_only(@worlds[..=@present.moves_made])
}

// Goes on from the planet's birth, with the settings that are showing.
pub fn Timeline.start_again(edit self) {
  claim identical(@present.planet, (old @worlds)[0].planet) and @past is none
  claim @present.settings == old @showing().settings and @worlds.size == 1

  @chronicle.go_back(@present.planet.steps, 0)
  self = Timeline { ..Timeline.new(copy @birth, @showing().settings), chronicle: @chronicle }
}
