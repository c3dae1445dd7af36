// The page's state, and the clock that drives it.
import worker

import ./attempt { Attempt }
import ./body { tick }
import ./dance { Dance, Happening }
import ./dares { Dare }
import ./draw/dancer { arms_for }
import ./history { History }
import ./lessons { Lesson, Setting, setting_of }
import ./movement { Movement }
import ./notebook { entry_for }
import ./outline { Outfit }
import ./plane { Point, origin }
import ./records { record_of }
import ./remarks { celebration, hint_for }
import ./saved
import ./scores { score_for }
import ./sound
import ./stack { Kinds }

pub fn first_dance() -> Dance { Dance([:gold, :sky, :lilac]) }

pub var dance = first_dance()
pub var history = History()
pub var arms = arms_for(@dance)
pub var movement = Movement()

// The dare that's on.
pub var attempt: Attempt? = none

// A hint or a celebration, which takes the place of her usual remark for a while.
pub var aside: Text? = none

// She starts by herself, unless the visitor has asked for less motion.
pub var is_paused = Window.matches_media("(prefers-reduced-motion: reduce)")
pub var is_slow_motion = false

// The part of a tick that the last frame had left over.
var spare_seconds = 0.0

var last_lesson: Lesson? = none

// A lesson is over as soon as anything about it is changed.
pub live lesson = if @last_lesson is some(last) and @dance.setting() == setting_of(last) {
  @last_lesson
} else {
  none
}

// The line of her notebook that the next record goes on. Each run begins a new one, and so does
// each change of clothes. It's random, since runs are numbered afresh in every tab and at every
// reload.
var line_key = 0

// How far the player has dragged since the last tick, in meters.
var drag = origin

pub fn take_hold() {
  @drag = origin
  @is_paused = false
  @dance.take_hold()
}

pub fn drag_by(meters: Point) { @drag += meters }
pub fn let_go() { @dance.let_go() }

pub fn start_over() {
  @is_paused = false
  @dance.start_over()

  // The next tick would end the spell anyway, but she may be paused before it comes.
  @attempt = @attempt.map(attempt => Attempt(attempt.dare))
}

pub fn pick_up(index: Int) {
  @is_paused = false
  @dance.pick_up(index)
}

pub fn shrink() {
  @is_paused = false
  start_new_line()
  @dance.shrink()
}

fn start_new_line() { @line_key = Random.below(1_000_000_000) }

pub fn stop_shrinking() { @dance.adjust(@dance.width(), @dance.gesture.tempo) }

pub fn toggle_pause() { @is_paused = not @is_paused }
pub fn toggle_slow_motion() { @is_slow_motion = not @is_slow_motion }

pub fn adjust_loop(width: F64, tempo: F64) { @dance.adjust(width, tempo) }

pub fn wear(outfit: Outfit) {
  start_new_line()
  @dance.wear(outfit)
  if @is_paused { @dance.finish_dressing() }
}

pub fn change_hoops(kinds: Kinds) {
  leave_dare()
  @dance.change_hoops(kinds)
  @history = History()
}

pub fn show(lesson: Lesson) {
  perform(setting_of(lesson))
  @last_lesson = lesson
}

pub fn take_dare(dare: Dare) {
  perform(dare.setting())
  @last_lesson = none
  @attempt = Attempt(dare)
}

pub fn leave_dare() {
  @attempt = none
  @aside = none
}

pub fn ask_for_hint(dare: Dare) { say(hint_for(dare), 10s) }

action say(words: Text, time: Duration) {
  restart if running

  @aside = words
  await sleep(time)
  @aside = none
}

fn perform(setting: Setting) {
  leave_dare()
  @is_paused = false
  @dance.perform(setting)
  @history = History()
}

task keep_time {
  run while not @is_paused

  var last_frame = await Window.next_frame()
  loop {
    now = await Window.next_frame()

    // A hidden tab gets no frames, so a long gap counts as a short one.
    seconds = min(now - last_frame, 100.0) / 1000.0
    last_frame = now

    // A hand can't be slowed down, so slow motion is only for her own dancing.
    advance(if @is_slow_motion and @dance.lead is not :player(_) { seconds / 4.0 } else { seconds })
  }
}

fn advance(seconds: F64) {
  ticks = ((@spare_seconds + seconds) / tick).floor().to_int_clamped(0, 100)
  @spare_seconds += seconds - F64(ticks) * tick
  var happenings = List<Happening>()
  for _ in 0..ticks {
    before = if @attempt is none { none } else { some(copy @dance) }
    @dance.advance(@drag / F64(ticks), edit happenings)
    @history.follow(@dance)
    @movement.follow(@dance.body.hips)
    if before is some(earlier) { watch_for_win(earlier) }
  }

  for happening in happenings { respond_to(happening) }
  if ticks > 0 { @drag = origin }
  @arms += (arms_for(@dance) - @arms) * min(9.0 * seconds, 1.0)
}

fn watch_for_win(before: Dance) {
  if edit @attempt is some(attempt)
      and attempt.follow(before, @dance, @movement.meters()) is some(meters) {
    score = score_for(meters)
    if celebration(saved.note_win(attempt.dare, score), score) is some(words) { say(words, 5s) }
  }
}

fn respond_to(happening: Happening) {
  match happening {
    :orbit(kind) => sound.chime(kind, @dance.stack.hoops[0].orbits.count)
    :knock(speed) => sound.clatter(speed)
    :repeat(dance) => look_for_record(dance, @line_key)
  }
}

// A worker does this, so that the stage doesn't stutter. If none can be loaded, the page has to.
action look_for_record(repeat: Dance, key: Int) {
  queue if running

  found = (await worker.run(() => record_of(repeat))) else record_of(repeat)
  record = found else return
  @dance.note(record)
  saved.note_line(entry_for(key, record.setting))
}
