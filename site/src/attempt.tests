// Plays dares, with a judge beside the attempt who goes by the rules' own words.
import ./dance
import ./dance_helpers { Circling, Notch, between, circling, step, ticks_in }
import ./movement { Movement }
import ./outline { Outfit }
import ./plane { Point, origin }

// The judge numbers the ticks, and remembers when each hoop began every orbit that it finished.
type Judge {
  movements: List<F64> = [],
  spell_start: Int? = none,
  began: List<Int> = List.filled(5, 0),
  finished: List<List<Int>> = List.filled(5, List<Int>()),
}

fn is_aim_met(dare: Dare, dance: Dance, movement: F64) -> Bool {
  hoops = dance.stack.hoops
  match dare {
    :arms => hoops[0].level >= 1_200_000
    :hips => hoops.all(hoop => hoop.level <= 900_000)
    :apart => (hoops[0].level - hoops[1].level).abs() >= 250_000
    :slow => not hoops.any(hoop => hoop.tempo.abs() > 0.88)
    :whisper => movement <= 0.048
    :by_hand => dance.lead is :player(_) and movement <= 0.14
  }
}

fn Judge.tally(self, hoop_count: Int) -> Int {
  start = @spell_start else return 0
  counts = @finished[..hoop_count].map(orbits => orbits.count(began => began >= start))
  counts.min() else panic("she always has a hoop")
}

fn Judge.follow(edit self, dare: Dare, before: Dance, after: Dance, movement: F64) -> F64? {
  now = @movements.size
  @movements.push(movement)
  hoops = after.stack.hoops
  for i, hoop in hoops {
    has_finished = hoop.orbits.count == before.stack.hoops[i].orbits.count + 1
    if has_finished { @finished[i].push(@began[i]) }
    if has_finished or hoop.orbits.swept == 0 { @began[i] = now }
  }

  keep_up = hoops.all(hoop => hoop.level > 450_000 and hoop.tempo.abs() > 0.8 * after.tempo())
  have_flown = before.grip == :released and before.stack.hoops.all(hoop => hoop.pickup is none)
  is_kept = have_flown and keep_up and is_aim_met(dare, after, movement)
  @spell_start = if is_kept { some(@spell_start else now) } else { none }
  if @tally(hoops.size) < 20 { return none }
  score = @movements[(try @spell_start)..].max()
  @spell_start = now
  score
}

type Game {
  dance: Dance,
  attempt: Attempt,
  movement: Movement = Movement(),
  judge: Judge = Judge {},
  scores: List<F64> = [],
}

fn Game.new(dare: Dare) -> Game {
  var dance = Dance([:gold])
  dance.perform(dare.setting())
  Game { dance, attempt: Attempt(dare) }
}

fn Game.tick(edit self, drag: Point) {
  before = copy @dance
  step(edit @dance, drag: drag)
  @movement.follow(@dance.body.hips)
  meters = @movement.meters()
  score = @attempt.follow(before, @dance, meters)
  expect score == @judge.follow(@attempt.dare, before, @dance, meters)
  expect @attempt.tally() == @judge.tally(@dance.stack.hoops.size)
  expect (@attempt.standing is :running(_)) == (@judge.spell_start is not none)
  if score is some(won) { @scores.push(won) }
}

// Unless it's given another, the hand draws the circle that wins "By hand".
fn Game.pass(edit self, time: Duration, hand: Circling = circling(0.1, 1.5)) {
  for count in 0..ticks_in(time) { @tick(hand.stride(count)) }
}

fn Game.solve(edit self) {
  (outfit, width, tempo) = match @attempt.dare {
    :arms => (Outfit { coat: 1.0 }, 0.16, 3.0)
    :hips => (Outfit { coat: 1.0, belt: 1.0, belt_height: 0.84 }, 0.16, 1.3)
    :apart => (Outfit { coat: 1.0, belt: 1.0, belt_height: 0.8 }, 0.16, 1.8)
    :slow => (Outfit { coat: 1.0, belt: 1.0 }, 0.16, 0.85)
    :whisper => (Outfit {}, 0.045, 1.0)
    :by_hand => (Outfit {}, 0.1, 1.5)
  }

  @dance.wear(outfit)
  @dance.finish_dressing()
  @dance.adjust(width, tempo)
  @dance.start_over()
  if @attempt.dare == :by_hand { @dance.take_hold() }
}

test "every dare can be won, and none is won by leaving it alone for a minute" {
  var game = Game(each(Dare.all))
  for _ in 0..240 * 60 {
    game.tick(origin)
    expect game.attempt.tally() == 0
  }

  expect game.scores.is_empty()
  game.solve()
  game.pass(40s)
  expect not game.scores.is_empty()
}

test "a spell's score is its largest movement, and the next spell's is its own" {
  var game = Game(:arms)
  game.solve()
  while game.attempt.tally() < 10 { game.tick(origin) }
  game.dance.adjust(0.11, 3.0)
  game.pass(12s)
  expect game.scores.map(score => (score * 100.0).to_fixed(1)) == ["16.0", "11.0"]
}

// Her belt holds Gold just where she gathers it, so at one point in a wide loop she needs no time.
test "starting over ends a spell, even if she flings the hoop again in the same tick" {
  var game = Game(:slow), has_flung_at_once = false
  game.dance.change_hoops([:gold])
  game.solve()
  game.dance.wear(Outfit { coat: 1.0, belt: 1.0, belt_height: 1.1 })
  game.dance.adjust(0.32, 0.85)
  game.pass(10s)
  for _ in 0..300 {
    game.tick(origin)
    var other = copy game
    other.dance.start_over()
    other.tick(origin)
    has_flung_at_once = has_flung_at_once or other.dance.grip == :released
    expect game.attempt.tally() > 0 and other.attempt.standing == :stopped(:held)
  }

  expect has_flung_at_once
}

// Gold is high enough for the aim to be met all the way up, and on the tick that Lilac is sent off.
test "there's no spell until a hoop that she has picked up has flown" {
  var game = Game(:apart)
  game.dance.wear(Outfit { coat: 1.0 })
  game.dance.adjust(0.16, 1.7)
  game.pass(20s)
  game.dance.adjust(0.16, 3.0)
  game.pass(15s)
  game.dance.pick_up(1)
  for _ in 0..360 {
    game.tick(origin)
    expect game.attempt.standing == :stopped(:picked_up(:lilac))
    expect is_aim_met(:apart, game.dance, 0.0)
  }

  game.tick(origin)
  expect game.attempt.standing is :running(_)
}

type Seconds = Int where 0 <= it <= 12

type Move =
  | wait
  | solve
  | start_over
  | shrink
  | circle(width: Notch, tempo: Notch, is_clockwise: Bool)
  | let_go
  | pick_up
  | adjust(width: Notch, tempo: Notch)
  | tighten(belt: Notch, is_paused: Bool)

type Moves = List<(Move, Seconds)> where it.size <= 5

test "the attempt and the judge agree at every tick, whatever the player does" (
  dare: Dare,
  moves: Moves,
) {
  set_time_limit(120s)
  var game = Game(dare)
  game.solve()
  game.pass(12s)
  for (move, seconds) in moves {
    match move {
      :wait => {}
      :solve => game.solve()
      :start_over => game.dance.start_over()
      :shrink => game.dance.shrink()
      :circle(width, tempo, is_clockwise) => {
        game.dance.take_hold()
        speed = between(0.8, 3.3, tempo) * (if is_clockwise { 1.0 } else { -1.0 })
        game.pass(4s, hand: circling(between(0.04, 0.24, width), speed))
      }
      :let_go => game.dance.let_go()
      :pick_up => game.dance.pick_up(game.dance.stack.hoops.size - 1)
      :adjust(width, tempo) => {
        game.dance.adjust(between(0.04, 0.24, width), game.dance.tempo() * between(0.9, 1.4, tempo))
      }
      :tighten(belt, is_paused) => {
        game.dance.wear(Outfit { ..game.dance.outfit, belt: between(0.0, 1.0, belt) })
        if is_paused { game.dance.finish_dressing() }
      }
    }

    game.pass(1s * seconds)
  }
}
