// What's kept in the browser.
import test_tabs { css, wait }

import ./page_helpers { open_studio, orbits }

with test_tabs

test "a notebook and scores that can't be read are set aside, and she starts afresh" {
  set_time_limit(120s)
  tab = open_studio()
  damaged = `{"entries":[{"run":7,"width":0.04,"tempo":1.3,"hoops":"Gold, Sk`
  tab.store(:local, "notebook", damaged)
  tab.store(:local, "scores", `{"best":[["arms",90],["slo`)
  tab.reload()
  wait(5s)
  expect orbits(tab) == [6, 6, 6] and tab.has_text(css(".findings"), "Nothing yet.")
  tab.click("Dare me")
  expect tab.texts(css("[data-dare] .score")) == List.filled(6, "not won")
  tab.press("escape")

  tab.click("Smaller each time")
  wait(40s)
  tab.reload()
  expect tab.count(css(".findings tbody tr")) == 1 and tab.is_visible("smallest yet: 5.4 cm")
  expect tab.stored(:local, "notebook.unread") == damaged
}
