// The list of dares, and their scores, which are kept in the browser.
import icons { Icon }
import storage
import widgets/menus

import ../dares { Dare }
import ../scores { Millimeters, Scores, Win }
import ../wording { score_words }

live saved = storage.slot("scores", Scores())

pub fn note(dare: Dare, score: Millimeters) -> Win {
  @saved.change(scores => scores.note(dare, score))
}

pub fn best_words(dare: Dare) -> Text {
  if @saved.value.of(dare) is some(score) { score_words(score) } else { "not won" }
}

pub view DareList(on.choose: Dare) {
  <menus.Menu id="dare-me" popup_label="Dares">
    view label() { "Dare me" <Icon name={icons.chevron_up}/> }
    for dare in Dare.all {
      <menus.MenuItem data-dare={dare.name} on.click={on.choose(dare)}>
        <span class="listing">
          <b>{dare.title}</b>
          <span class="score" class.won={@saved.value.of(dare) is not none}>
            {best_words(dare)}
          </span>
          <small>{dare.aim}</small>
        </span>
      </menus.MenuItem>
    }
  </menus.Menu>
}
