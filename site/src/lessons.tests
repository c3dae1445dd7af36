import ./dance { Dance }
import ./dance_helpers { pass }
import ./keeping_up { are_all_in_step }

fn after_a_minute(setting: Setting) -> Dance {
  var dance = Dance([:gold])
  dance.perform(setting)
  pass(edit dance, 1m)
  dance
}

test "every lesson keeps its hoops up" {
  expect are_all_in_step(after_a_minute(setting_of(each(Lesson.all))))
}

test "the hoops climb the coat almost to her arms" {
  expect after_a_minute(setting_of(:climb)).stack.hoops.all(hoop => hoop.height() > 1.22)
}

test "Lilac does need Gold, and the waltz does need the belt" {
  expect after_a_minute(Setting { ..setting_of(:ride), hoops: [:lilac] }).stack.are_all_down()
  expect after_a_minute(Setting { ..setting_of(:waltz), outfit: Outfit {} }).stack.are_all_down()
}
