// A dare that's on. It only reads the dance, a tick at a time, and says when that wins.
import ./dance { Dance }
import ./dares { Dare, Lapse, keeps_spell }
import ./spell { Spell, Step }

pub const orbits_to_win = 20

pub type Standing = running(Spell) | stopped(Lapse)

pub type Attempt { pub readonly dare: Dare, pub readonly standing: Standing }
  claim every pub method { @dare == old @dare }

// A dance begins with the hoops in her hands.
pub fn Attempt.new(dare: Dare) -> Attempt { Attempt { dare, standing: :stopped(:held) } }

pub fn Attempt.tally(self) -> Int {
  if @standing is :running(spell) { spell.tally() } else { 0 }
}

// Watches one tick. If that wins, it returns her largest movement in the spell.
pub fn Attempt.follow(edit self, before: Dance, after: Dance, movement: F64) -> F64? {
  // One tick that breaks the rule ends the spell, and wins nothing.
  spec is_kept = keeps_spell(old @dare, before, after, movement)
  claim if not is_kept {
    result is none and @standing is :stopped(_) and @tally() == 0
  }

  // Any other begins a spell or adds to it. That's a win just at 20, and then a fresh one begins.
  spec fresh = Spell(steps_between(before, after), movement)
  spec grown = match old @standing {
    :running(so_far) => so_far.after(steps_between(before, after), movement)
    :stopped(_) => fresh
  }

  claim if is_kept and grown.tally() < 20 {
    result is none and identical(@standing, :running(grown))
  }

  claim if is_kept and grown.tally() >= 20 {
    identical(result, some(grown.movement)) and identical(@standing, :running(fresh))
  }

  if @dare.lapse(before, after, movement) is some(lapse) {
    @standing = :stopped(lapse)
    return none
  }

  steps = steps_between(before, after)
  spell = if @standing is :running(so_far) {
    so_far.after(steps, movement)
  } else {
    Spell(steps, movement)
  }

  is_won = spell.tally() >= orbits_to_win
  @standing = :running(if is_won { Spell(steps, movement) } else { spell })
  if is_won { spell.movement } else { none }
}

fn steps_between(before: Dance, after: Dance) -> List<Step> {
  claim result.size == after.stack.hoops.size
  claim every i, step in result {
    step.was == before.stack.hoops[i].orbits and step.now == after.stack.hoops[i].orbits
  }

  (was, now) = (before.stack.hoops, after.stack.hoops)
  List.filled_by(now.size, i => Step { was: was[i].orbits, now: now[i].orbits })
}
