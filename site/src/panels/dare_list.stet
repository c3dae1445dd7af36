// The list of dares, with their scores.
import icons { Icon }
import widgets/menus

import ../dares { Dare }
import ../saved
import ../wording { best_words }

pub view DareList(on.choose: Dare) {
  <menus.Menu id="dare-me" popup_label="Dares">
    view label() { "Dare me" <Icon name={icons.chevron_up}/> }
    for dare in Dare.all {
      best = saved.best_score(dare)
      <menus.MenuItem data-dare={dare.name} on.click={on.choose(dare)}>
        <span class="listing">
          <b>{dare.title}</b>
          <span class="score" class.won={best is not none}>{best_words(best)}</span>
          <small>{dare.aim}</small>
        </span>
      </menus.MenuItem>
    }
  </menus.Menu>
}
