// How the dare that's on is going.
import ../attempt { Attempt, orbits_to_win }
import ../dares { Dare }
import ../saved
import ../scores { score_for }
import ../studio
import ../wording { best_words, centimeters, score_words }

table figure_label(dare: Dare) -> Str {
  :arms                => "Lilac"
  :hips                => "top"
  :apart               => "gap"
  :slow                => "quickest"
  :whisper or :by_hand => "now"
}

table shortfall(dare: Dare) -> Str {
  :arms                => "Lilac is too low"
  :hips                => "a hoop is too high"
  :apart               => "they’re too close"
  :slow                => "a hoop is too quick"
  :whisper or :by_hand => "she’s moving too much"
}

// A figure that misses the aim never looks as if it met it, just by being rounded.
fn figure_words(dare: Dare, figure: F64) -> Text {
  words = in_units(dare, figure)
  if dare.accepts(figure) or words != in_units(dare, dare.limit) { return words }
  if dare.wants_more() { "< {words}" } else { "> {words}" }
}

fn in_units(dare: Dare, figure: F64) -> Text {
  if dare == :slow { figure.to_fixed(2) } else { centimeters(figure) }
}

fn standing_words(attempt: Attempt) -> Text {
  reason = match attempt.standing {
    :running(spell) => return "In a spell, at {score_words(score_for(spell.movement))} so far."
    :stopped(:held) => "the hoops aren’t flying"
    :stopped(:picked_up(kind)) => "{kind.label} is in her hands"
    :stopped(:fallen(kind)) => "{kind.label} is below her knees"
    :stopped(:lagging(kind)) => "{kind.label} isn’t keeping up"
    :stopped(:not_dragging) => "you aren’t dragging"
    :stopped(:off_aim) => shortfall(attempt.dare)
  }

  "No spell: {reason}."
}

fn leave() {
  Window.focus("dare-me")
  studio.leave_dare()
}

pub view DareCard(attempt: Attempt) {
  live dare = attempt.dare
  live movement = studio.movement.meters()
  live figure = @dare.figure(studio.dance, @movement)

  <section class="dare" aria-label="The dare" class.running={attempt.standing is :running(_)}>
    <header>
      <h2>{@dare.title}</h2>
      <p class="tally">"Tally " <b>"{attempt.tally()}"</b> " of {orbits_to_win}"</p>
    </header>
    <progress aria-hidden="true" max={orbits_to_win} value={attempt.tally()}></progress>
    <p class="aim">{@dare.aim}</p>
    <p class="figure" class.met={@dare.accepts(@figure)}>
      "{figure_label(@dare)} " <b>{figure_words(@dare, @figure)}</b>
    </p>
    <p class="standing">{standing_words(attempt)}</p>
    <footer>
      <p class="movement">"Movement " <b>{centimeters(@movement)}</b></p>
      <p class="best">"Best " <b>{best_words(saved.best_score(@dare))}</b></p>
    </footer>
    <div class="choices">
      <button class="small" on.click={studio.ask_for_hint(@dare)}>"Hint"</button>
      <button class="small" on.click={leave()}>"Leave the dare"</button>
    </div>
  </section>
}
