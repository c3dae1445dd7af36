// What she says. It tells the player what's happening, and what to try.
import ./dance { Dance }

pub fn remark_on(dance: Dance) -> Text {
  match dance.lead {
    :player(_) => coaching(dance)
    :herself(_) => musing(dance)
    :nobody => "Down they all come. Shall we go again?"
  }
}

fn coaching(dance: Dance) -> Text {
  if dance.grip != :released {
    return "Round and round, dear, either way. I’ll let go when I feel it."
  }

  if dance.stack.are_all_down() { return "Never mind. Keep circling, and I’ll pick them up." }
  if dance.are_all_in_step() { return "That’s it! Let go when you like, and I’ll carry on." }
  if dance.gesture.tempo < 1.1 { return "Quicker, dear. They need speed to climb." }
  "Wider, and keep the beat. They’re getting away from us."
}

fn musing(dance: Dance) -> Text {
  if dance.grip == :released and not dance.are_all_in_step() {
    return "Oh dear. That’s not enough for all of them."
  }

  if dance.is_players_gesture { return "I have your loop now." }
  "Drag anywhere in a loop, dear, and my hips will follow."
}
