// Counts the orbits of one unbroken spell, and keeps her largest movement in it.
import ./orbits { Orbits }

// One hoop's orbits, before and after a tick.
pub data Step { was: Orbits, now: Orbits }

// One hoop's whole orbits. `has_begun` is false while it's still on one from before the spell.
data Share { orbits: Int = 0, has_begun: Bool = false }

fn Share.after(self, step: Step) -> Share {
  has_finished = step.now.count > step.was.count
  Share {
    orbits: if @has_begun and has_finished { @orbits + 1 } else { @orbits },
    has_begun: @has_begun or has_finished or step.now.swept == 0,
  }
}

pub type Spell { shares: List<Share>, pub readonly movement: F64 }

// The spell after its first tick. There's a step for each hoop.
pub fn Spell.new(steps: [Step], movement: F64) -> Spell {
  Spell { shares: steps.map(step => Share {}.after(step)), movement }
}

pub fn Spell.after(self, steps: [Step], movement: F64) -> Spell {
  Spell {
    shares: List.filled_by(@shares.size, i => @shares[i].after(steps[i])),
    movement: max(@movement, movement),
  }
}

pub fn Spell.tally(self) -> Int {
  @shares.map(share => share.orbits).min() else panic("she always has a hoop")
}
