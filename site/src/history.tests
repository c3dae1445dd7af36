// Plays dances, with a lookout who sees only the hoops' heights. Wherever those leave no doubt, the
// list's word for a hoop has to agree.
import ./dance
import ./dance_helpers { Circling, Notch, between, circling, step, still, ticks_in }
import ./gesture { Gesture, Shape }
import ./lessons { Setting }
import ./outline { Outfit }
import ./plane { origin }
import ./stack { Kinds }

// The word that a hoop's levels call for, if any. They're in micrometers, 60 to a second, and go
// back to when she let it fly.
fn plain_trend(levels: [Int], tempo: F64) -> Trend? {
  count = levels.size
  if count <= 120 { return none }
  speeds = List.filled_by(120, i => (levels[count - 1 - i] - levels[count - 2 - i]) * 60)
  if speeds.all(speed => speed > 20_000) { return :climbing }
  if speeds.all(speed => speed < -20_000) { return :sinking }
  if speeds.all(speed => speed.abs() < 15_000) { return :level }
  if count <= 180 { return none }
  if spread(levels[count - 181..]) <= 3_000 or only_bobs(levels, tempo) { :level } else { none }
}

fn spread(levels: [Int]) -> Int { (levels.max() else 0) - (levels.min() else 0) }

// Whether, for three seconds, it has been within 2 mm of where it was one of her loops before.
fn only_bobs(levels: [Int], tempo: F64) -> Bool {
  looks = (60.0 / tempo).round().to_int_clamped()
  if levels.size < 180 + looks { return false }
  for i in levels.size - 180..levels.size {
    if (levels[i] - levels[i - looks]).abs() > 2_000 { return false }
  }

  true
}

type Lookout {
  dance: Dance,
  history: History = History(),
  levels: List<List<Int>> = List.filled(5, List<Int>()),
  // The words that have been checked.
  checked: Set<Trend> = Set(),
}

fn Lookout.new(setting: Setting) -> Lookout {
  var dance = Dance(setting.hoops)
  dance.perform(setting)
  Lookout { dance }
}

fn Lookout.trend(self, index: Int) -> Trend { @history.trend(@dance, index) }

fn Lookout.look(edit self) {
  for i, hoop in @dance.stack.hoops {
    is_held = @dance.grip != :released or hoop.pickup is not none
    if is_held { @levels[i].clear() } else { @levels[i].push(hoop.level) }
    is_down = hoop.level <= 24_000 * (@dance.stack.hoops.size - 1 - i) + 5_000
    expect (@trend(i) == :held) == is_held and (@trend(i) == :down) == (is_down and not is_held)
    if not is_down and plain_trend(@levels[i], @dance.tempo()) is some(plain) {
      expect @trend(i) == plain
      @checked.add(plain)
    }
  }
}

fn Lookout.tick(edit self, drag: Point = origin) {
  step(edit @dance, drag: drag)
  @history.follow(@dance)
}

fn Lookout.watch(edit self, time: Duration, hand: Circling = still) {
  for count in 0..ticks_in(time) {
    @tick(drag: hand.stride(count))
    if count % 4 == 3 { @look() }
  }
}

data Sliders { width: Notch, tempo: Notch, coat: Notch, belt: Notch, height: Notch }

// The first notches keep the hoops up, so that those are tried most.
fn Sliders.setting(self, hoops: Kinds, depth: Notch) -> Setting {
  outfit = Outfit {
    coat: between(1.0, 0.0, @coat),
    belt: between(1.0, 0.0, @belt),
    belt_height: between(1.2, 0.8, @height),
  }

  gesture = Gesture {
    shape: Shape.oval(between(1.0, 0.0, depth)),
    width: between(0.32, 0.02, @width),
    tempo: between(4.0, 0.5, @tempo),
  }

  Setting { hoops, outfit, gesture }
}

type Move =
  | wait
  | slide(Sliders)
  | shrink
  | start_over
  | drag(depth: Notch, tempo: Notch)
  | let_go
  | pick_up

type Moves = List<Move> where it.size <= 4

test "the word agrees with the hoop's height, whatever the player does" (
  hoops: Kinds,
  sliders: Sliders,
  depth: Notch,
  moves: Moves,
) {
  set_time_limit(120s)
  var lookout = Lookout(sliders.setting(hoops, depth))
  lookout.watch(8s)
  for move in moves {
    match move {
      :wait => {}
      :slide(moved) => {
        setting = moved.setting(hoops, depth)
        lookout.dance.wear(setting.outfit)
        lookout.dance.adjust(setting.gesture.width, setting.gesture.tempo)
      }
      :shrink => lookout.dance.shrink()
      :start_over => lookout.dance.start_over()
      :drag(roundness, tempo) => {
        lookout.dance.take_hold()
        hand = circling(0.2, between(3.5, 0.6, tempo), depth: between(1.0, -1.0, roundness))
        lookout.watch(8s, hand: hand)
      }
      :let_go => lookout.dance.let_go()
      :pick_up => lookout.dance.pick_up(hoops.size - 1)
    }

    lookout.watch(5s)
  }
}

test "the word follows hoops that carry each other up the coat, rest, and slide down it" {
  gesture = Gesture { shape: Shape.oval(1.0), width: 0.16, tempo: 3.0 }
  var lookout =
    Lookout(Setting { hoops: [:lilac, :sky, :gold], outfit: Outfit { coat: 1.0 }, gesture })
  lookout.watch(15s)
  lookout.dance.adjust(0.16, 1.4)
  lookout.watch(15s)
  expect lookout.checked.size == 3
}

test "hoops that a slow, wide sway bobs by over 2 cm in her belt stay level" {
  gesture = Gesture { shape: Shape.oval(0.0), width: 0.28, tempo: 0.65 }
  outfit = Outfit { coat: 1.0, belt: 1.0 }
  var lookout = Lookout(Setting { hoops: [:coral, :mint], outfit, gesture })
  lookout.watch(30s)
  levels = lookout.levels[1]
  expect only_bobs(levels, 0.65) and spread(levels[levels.size - 180..]) > 20_000
}

test "hoops that she has just lifted from the floor aren't climbing as they slide down her coat" {
  gesture = Gesture { shape: Shape.oval(1.0), width: 0.16, tempo: 0.5 }
  var lookout = Lookout(Setting { hoops: [:gold, :sky], outfit: Outfit { coat: 1.0 }, gesture })
  lookout.watch(10s)
  expect lookout.trend(0) == :down
  lookout.dance.start_over()
  var words = Set<Trend>()
  for _ in 0..240 * 4 {
    lookout.tick()
    words.add(lookout.trend(0))
  }

  expect words.has(:held) and words.has(:sinking) and not words.has(:climbing)
}

test "a hoop that she has picked up gets a word of its own, and the others keep theirs" {
  gesture = Gesture { shape: Shape.oval(1.0), width: 0.16, tempo: 1.7 }
  var lookout = Lookout(Setting { hoops: [:gold, :lilac], outfit: Outfit { coat: 1.0 }, gesture })
  lookout.watch(20s)
  (tempo, gold, lilac) = each((1.7, Trend.level, Trend.sinking), (2.4, :climbing, :climbing))
  lookout.dance.adjust(0.16, tempo)
  lookout.watch(2s)
  expect lookout.trend(0) == gold
  var unpicked = copy lookout
  lookout.dance.pick_up(1)
  var words = List<Trend>()
  for _ in 0..240 * 3 {
    lookout.tick()
    unpicked.tick()
    expect lookout.trend(0) == unpicked.trend(0)
    if words.last() != lookout.trend(1) { words.push(lookout.trend(1)) }
  }

  expect words == [:held, :level, lilac]
}
