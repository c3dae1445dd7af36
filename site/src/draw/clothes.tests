import test_tabs { BrowserTab, wait }

import ../page_helpers { open_studio, stage_color, staging_of }

with test_tabs

// Whether her dress's gold or red shows anywhere across her knees. Her skin and the fur are paler
// than the gold, and the room is darker than either.
fn shows_dress(tab: BrowserTab) -> Bool {
  staging = staging_of(tab)
  for cm in [-6.0, 0.0, 6.0] {
    for mm in 450..=495 by 5 {
      seen = stage_color(tab, staging.pixel(point(cm / 100.0, -F64(mm) / 1000.0)))
      if seen.r > 150 and seen.r - seen.b > 90 { return true }
    }
  }

  false
}

test "the full coat hides her dress's hem all the way round her widest loop, and half a coat doesn't" {
  set_time_limit(120s)
  (coat, is_shown) = each(("1", false), ("0.5", true))
  tab = open_studio()
  tab.resize(1800, 1400)
  for (slider, value) in [("Coat", coat), ("Width", "0.32"), ("Tempo", "2.5")] {
    tab.type(slider, value)
  }

  wait(3s)
  for _ in 0..4 {
    wait(100ms)
    expect shows_dress(tab) == is_shown
  }
}
