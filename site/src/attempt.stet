// A dare that's on. It only reads the dance, a tick at a time, and says when that wins.
import ./dance { Dance }
import ./dares { Dare, Lapse }
import ./spell { Spell, Step }

pub const orbits_to_win = 20

pub type Standing = running(Spell) | stopped(Lapse)

pub type Attempt { pub readonly dare: Dare, pub readonly standing: Standing }

// A dance begins with the hoops in her hands.
pub fn Attempt.new(dare: Dare) -> Attempt { Attempt { dare, standing: :stopped(:held) } }

pub fn Attempt.tally(self) -> Int {
  if @standing is :running(spell) { spell.tally() } else { 0 }
}

// Watches one tick. If that wins, it returns her largest movement in the spell.
pub fn Attempt.follow(edit self, before: Dance, after: Dance, movement: F64) -> F64? {
  if @dare.lapse(before, after, movement) is some(lapse) {
    @standing = :stopped(lapse)
    return none
  }

  steps = steps_between(before, after)
  spell = if @standing is :running(so_far) {
    so_far.after(steps, movement)
  } else {
    Spell(steps, movement)
  }

  is_won = spell.tally() >= orbits_to_win
  @standing = :running(if is_won { Spell(steps, movement) } else { spell })
  if is_won { spell.movement } else { none }
}

fn steps_between(before: Dance, after: Dance) -> List<Step> {
  (was, now) = (before.stack.hoops, after.stack.hoops)
  List.filled_by(now.size, i => Step { was: was[i].orbits, now: now[i].orbits })
}
