// What she says. It tells the player what's happening, and what to try.
import ./attempt { Attempt }
import ./climbing { has_footing }
import ./dance { Dance }
import ./dares { Dare }
import ./keeping_up { is_any_slipping }
import ./lessons { Lesson, explanation }
import ./scores { Millimeters, Win }
import ./wording { centimeters, score_words }

// Four seconds.
const ticks_before_hint = 960

const invitation = "Drag anywhere in a loop, dear, and my hips will follow."
const encouragement = "That’s it! Keep going, just like that."
const cure_for_surging = "Smoothly, dear. A spell needs an even pace."

pub fn remark_on(dance: Dance, lesson: Lesson?, attempt: Attempt? = none) -> Text {
  match dance.lead {
    :player(_) => coaching(dance, attempt)
    :herself(_) if dance.is_shrinking() => concentrating(dance)
    :herself(_) => musing(dance, lesson, attempt)
    :nobody => verdict(dance)
  }
}

// In a dare, none of this may urge the player against the aim.
fn coaching(dance: Dance, attempt: Attempt?) -> Text {
  dare = attempt?.dare
  if dance.ticks_waited >= ticks_before_hint {
    return "Go from side to side, dear: there and back {tempo_to_try(dare)}."
  }

  if dance.grip != :released {
    return "Round and round, dear, either way. I’ll let go when I feel it."
  }

  if dance.stack.are_all_down() { return "Never mind. Keep circling, and I’ll pick them up." }
  if attempt?.standing is some(:running(_)) { return encouragement }
  if not dance.stack.hoops.all(hoop => has_footing(hoop.kind, dance.outfit, dance.gesture)) {
    return cure_for_sinking(dare)
  }

  if is_any_slipping(dance) { return cure_for_slipping(dare) }

  // The aim may be met already, since a spell asks more of a hoop than keeping the beat.
  if attempt?.standing is some(:stopped(:lagging(_))) { cure_for_surging } else { next_step(dare) }
}

table tempo_to_try(dare: Dare?) -> Str {
  some(:slow)    => "a little less than once a second"
  some(:whisper) => "about once a second"
  else           => "about 1.5 times a second"
}

table cure_for_sinking(dare: Dare?) -> Str {
  some(:hips | :apart | :slow) => "They’ve nothing to rest on, dear. Try changing my outline."
  else                         => "Quicker, dear. They need speed to climb."
}

table cure_for_slipping(dare: Dare?) -> Str {
  some(:whisper | :by_hand) => "Steady, and keep the beat. They’re getting away from us."
  else                      => "Wider, and keep the beat. They’re getting away from us."
}

// The hoops are keeping up, but no spell is running.
table next_step(dare: Dare?) -> Str {
  none                      => "That’s it! Let go when you like, and I’ll carry on."
  some(:arms)               => "A good beat. Now Lilac has to go higher."
  some(:hips)               => "A good beat. Now they have to come lower."
  some(:apart)              => "A good beat. Now they have to move further apart."
  some(:slow)               => "A good beat. Now slower, dear."
  some(:whisper | :by_hand) => "A good beat. Now smaller, dear."
}

pub table hint_for(dare: Dare) -> Str {
  :arms    => "Give Lilac my coat to climb, dear, and whirl her quickly."
  :hips    => "Put my coat on, and pull my belt tight and low. They’ll settle into it."
  :apart   => "In my coat, find a tempo that lifts only Gold. A low belt will catch Lilac."
  :slow    => "My coat and a tight belt make a shelf. Rest them on it, then slow me down."
  :whisper => "A slow hoop loses very little. Slow me down first, then narrow my loop."
  :by_hand => "Small, steady circles from the wrist, dear, and don’t let go."
}

pub fn celebration(win: Win, score: Millimeters) -> Text? {
  match win {
    :first => "Bravo! You’ve won my dare, with {score_words(score)}. Can you do it with less?"
    :smaller => "Bravo! Just {score_words(score)}, and that’s your best yet."
    :no_better => none
  }
}

fn musing(dance: Dance, lesson: Lesson?, attempt: Attempt?) -> Text {
  if dance.grip == :released and is_any_slipping(dance) {
    return "Oh dear. That’s not enough for all of them."
  }

  if attempt is some(dared) {
    if dared.dare == :by_hand { return invitation }
    if dared.standing is :running(_) { return encouragement }
    return "Go on, dear, I dare you. Ask for a hint if you’re stuck."
  }

  if lesson is some(shown) { return explanation(shown) }
  if dance.is_players_gesture {
    return "I have your loop now. Shall I try it smaller each time?"
  }

  invitation
}

fn concentrating(dance: Dance) -> Text {
  if dance.grip == :released and is_any_slipping(dance) { return "Ah. There they go." }
  if dance.width() > 0.09 { return "The same again, only a little smaller." }
  if dance.width() > 0.05 {
    "Smaller still. It’s all in the timing."
  } else {
    "Hush. I’m hardly moving."
  }
}

fn verdict(dance: Dance) -> Text {
  shrinking = dance.shrinking else return "Down they all come. Shall we go again?"
  record = shrinking.record else return "Over too soon to count. Start me wider, or quicker."
  when = if record.changes == shrinking.changes { "" } else { "Before I changed, " }
  width = centimeters(record.width())
  "{when}I kept up with a loop just {width} across, with the hoops already going. Can you find me a smaller one?"
}
