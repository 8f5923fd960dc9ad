// Every rift and collision since a planet's birth, in this try and in the last. Ages are in steps.
import ./rules/continent { Position }
import ./rules/planet { Event, EventKind }

// `position` is where the crust tore or met.
pub data Headline { kind: EventKind, step: Int, position: Position, text: Text }

pub fn Headline.of(event: Event) -> Headline {
  claim result.kind == event.kind and result.step == event.step

  text = match event.kind {
    :collision => "{event.subject} collides with {event.eastern.name}."
    :rift => "{event.subject} tears in two."
  }

  Headline { kind: event.kind, step: event.step, position: event.eastern.west, text }
}

pub data LastTry { headlines: List<Headline>, reached: Int }

// Headlines are oldest first. `began` is the age that this try set out from, which is where it
// parted from the last.
pub type Chronicle {
  pub readonly headlines: List<Headline> = [],
  pub readonly began: Int = 0,
  pub readonly last_try: LastTry? = none,
}

pub fn Chronicle.new() -> Chronicle { Chronicle {} }

pub fn Chronicle.add(edit self, events: [Event]) {
  claim self == Chronicle { ..old self, headlines: old @headlines + events.map(Headline.of) }

  @headlines.append(events.map(Headline.of))
}

// Leaves a run that has got as far as `now`, and begins a new try at an age that's no later.
pub fn Chronicle.go_back(edit self, now: Int, age: Int) {
  claim @headlines == (old @headlines).filter(headline => headline.step <= age) and @began == age

  // The run that's left becomes the last try, unless no time has passed in it.
  claim if now == old @began {
    @last_try == old @last_try
  } else {
    @last_try == LastTry { headlines: old @headlines, reached: now }
  }

  if now != @began { @last_try = LastTry { headlines: @headlines, reached: now } }
  @headlines.retain(headline => headline.step <= age)
  @began = age
}

pub data Counts { rifts: Int = 0, collisions: Int = 0 }

// The tries cover the events after the age `from`, up to and including `to`. `since_birth` is all
// of this try, however short the last one was.
pub data Tally {
  from: Int = 0,
  to: Int = 0,
  this_try: Counts = Counts {},
  last_try: Counts? = none,
  since_birth: Counts = Counts {},
}

pub fn Chronicle.tally(self, now: Int) -> Tally {
  claim result.this_try == counts_between(@headlines, result.from, result.to)
  claim result.since_birth == counts_between(@headlines, 0, now)
  claim if @last_try is some(last) {
    // Both tries are counted over the same ages, and neither past where it has got to.
    result.last_try == counts_between(last.headlines, result.from, result.to)
      and result.from == @began
      and result.to == min(now, last.reached)
  } else {
    result.last_try is none and result.from == 0 and result.to == now
  }

  since_birth = counts_between(@headlines, 0, now)
  last = @last_try else return Tally { from: 0, to: now, this_try: since_birth, since_birth }
  (from, to) = (@began, min(now, last.reached))
  Tally {
    from,
    to,
    this_try: counts_between(@headlines, from, to),
    last_try: counts_between(last.headlines, from, to),
    since_birth,
  }
}

fn counts_between(headlines: [Headline], from: Int, to: Int) -> Counts {
  Counts {
    rifts: headlines.count(each => each.kind == :rift and from < each.step <= to),
    collisions: headlines.count(each => each.kind == :collision and from < each.step <= to),
  }
}
