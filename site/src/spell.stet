// Counts the orbits of one unbroken spell, and keeps her largest movement in it.
import ./orbits { Orbits }

// One hoop's orbits, before and after a tick.
pub data Step { was: Orbits, now: Orbits }

// One hoop's whole orbits. `has_begun` is false while it's still on one from before the spell.
data Share { orbits: Int = 0, has_begun: Bool = false }

fn Share.after(self, step: Step) -> Share {
  has_finished = step.now.count > step.was.count
  Share {
    orbits: if @has_begun and has_finished { @orbits + 1 } else { @orbits },
    has_begun: @has_begun or has_finished or step.now.swept == 0,
  }
}

pub type Spell { shares: List<Share>, pub readonly movement: F64 }

// The spell after its first tick. There's a step for each hoop.
pub fn Spell.new(steps: [Step], movement: F64) -> Spell {
  Spell { shares: steps.map(step => Share {}.after(step)), movement }
}

pub fn Spell.after(self, steps: [Step], movement: F64) -> Spell {
  require steps.size == @shares.size

  var shares = copy @shares
  for i, step in steps { shares[i] = shares[i].after(step) }
  Spell { shares, movement: max(@movement, movement) }
}

pub fn Spell.tally(self) -> Int {
  @shares.map(share => share.orbits).min() else panic("she always has a hoop")
}

// The rest shows, by induction on a spell's ticks, that its tally is the fewest orbits that any
// hoop has both begun and finished in it, and its movement the largest of any tick's.

pub data Tick { steps: List<Step>, movement: F64 }

pub proof fn sums_up_its_first_tick(tick: Tick) {
  require tick.movement >= 0.0

  claim sums_up(Spell(tick.steps, tick.movement), [tick])
}

pub proof fn sums_up_one_more_tick(spell: Spell, ticks: [Tick]) {
  require ticks.size >= 2, sums_up(spell, ticks[..ticks.size - 1])
  require ticks[ticks.size - 1].steps.size == spell.shares.size
  require ticks[ticks.size - 1].movement >= 0.0

  spec last = ticks[ticks.size - 1]
  claim if spell.after(last.steps, last.movement) returns next { sums_up(next, ticks) }
}

pub proof fn tallies_the_fewest(spell: Spell, ticks: [Tick]) {
  require spell.shares.size >= 1, sums_up(spell, ticks)

  claim every hoop in 0..spell.shares.size { spell.tally() <= whole_orbits(ticks, hoop) }
  claim any hoop in 0..spell.shares.size { spell.tally() == whole_orbits(ticks, hoop) }
}

spec fn sums_up(spell: Spell, ticks: [Tick]) -> Bool {
  (every tick in ticks {
    tick.steps.size == spell.shares.size and tick.movement <= spell.movement
  })
    and (any tick in ticks { tick.movement == spell.movement })
    and every hoop, share in spell.shares {
      share.orbits == whole_orbits(ticks, hoop) and share.has_begun == begins_orbit(ticks, hoop)
    }
}

// An orbit begins as the last one ends, or from a tick that leaves the hoop with no part of one.
spec fn begins_orbit(ticks: [Tick], hoop: Int) -> Bool {
  any tick in ticks {
    tick.steps.get(hoop) is some(step) and (step.now.count > step.was.count or step.now.swept == 0)
  }
}

// How many ticks finish an orbit, after an earlier tick of the spell has begun one.
spec fn whole_orbits(ticks: [Tick], hoop: Int) -> Int {
  last = ticks.last() else return 0
  earlier = ticks[..ticks.size - 1]
  is_finished = last.steps.get(hoop) is some(step) and step.now.count > step.was.count
  whole_orbits(earlier, hoop) + (if is_finished and begins_orbit(earlier, hoop) { 1 } else { 0 })
}
