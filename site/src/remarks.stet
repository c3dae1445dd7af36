// What she says. It tells the player what's happening, and what to try.
import ./dance { Dance }
import ./lessons { Lesson, explanation }
import ./lift { has_footing }
import ./wording { centimeters }

// Four seconds.
const ticks_before_hint = 960

pub fn remark_on(dance: Dance, lesson: Lesson?) -> Text {
  match dance.lead {
    :player(_) => coaching(dance)
    :herself(_) => if dance.is_shrinking() { concentrating(dance) } else { musing(dance, lesson) }
    :nobody => verdict(dance)
  }
}

fn coaching(dance: Dance) -> Text {
  if dance.ticks_waited >= ticks_before_hint {
    return "Go from side to side, dear: there and back about 1.5 times a second."
  }

  if dance.grip != :released {
    return "Round and round, dear, either way. I’ll let go when I feel it."
  }

  if dance.stack.are_all_down() { return "Never mind. Keep circling, and I’ll pick them up." }
  if not dance.stack.hoops.all(hoop => has_footing(hoop.kind, dance.outfit, dance.gesture)) {
    return "Quicker, dear. They need speed to climb."
  }

  if dance.are_all_in_step() { return "That’s it! Let go when you like, and I’ll carry on." }
  "Wider, and keep the beat. They’re getting away from us."
}

fn musing(dance: Dance, lesson: Lesson?) -> Text {
  if dance.grip == :released and not dance.are_all_in_step() {
    return "Oh dear. That’s not enough for all of them."
  }

  if lesson is some(shown) { return explanation(shown) }
  if dance.is_players_gesture {
    return "I have your loop now. Shall I try it smaller each time?"
  }

  "Drag anywhere in a loop, dear, and my hips will follow."
}

fn concentrating(dance: Dance) -> Text {
  if dance.grip == :released and not dance.are_all_in_step() { return "Ah. There they go." }
  if dance.width() > 0.09 { return "The same again, only a little smaller." }
  if dance.width() > 0.05 {
    "Smaller still. It’s all in the timing."
  } else {
    "Hush. I’m hardly moving."
  }
}

fn verdict(dance: Dance) -> Text {
  shrinking = dance.shrinking else return "Down they all come. Shall we go again?"
  record = shrinking.record else return "Over too soon to count. Start me wider, or quicker."
  when = if record.changes == shrinking.changes { "" } else { "Before I changed, " }
  width = centimeters(record.width())
  "{when}I kept up with a loop just {width} across. Can you find me a smaller one?"
}
