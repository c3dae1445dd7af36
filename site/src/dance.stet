// The whole dance: who is moving her hips, and when she gathers the hoops and lets them fly.
import ./body { Body, tick }
import ./gesture { Gesture, narrowest }
import ./hand { Hand }
import ./hoop { Hoop, Kind }
import ./keeping_up { Beat, are_all_in_step, can_carry_on, is_any_slipping }
import ./lessons { Setting, opening_loop }
import ./orbits { Orbits }
import ./outline { Outfit }
import ./pick_up { way_to_send }
import ./plane { Point, point }
import ./records { Record }
import ./routine { Routine, phase_to_suit }
import ./rules
import ./shrinking { Shrinking }
import ./stack { Kinds, Stack }

// She has reached a new tempo once she's within this many loops a second of it.
const tempo_tolerance = 0.2

// The part of a change of clothes that she makes in a tick.
const dressing_ease = 0.03

// With nobody leading, her hips keep this part of their distance from center in each tick.
const settling = 0.98

// A player who's still dragging gets another go once the hoops have lain this long on the floor.
const seconds_before_another_go = 1.2

pub type Lead = player(Hand) | herself(Routine) | nobody

// While she holds the hoops, she waits for a loop to send them off with.
pub type Grip = waiting | ready | released

// A repeat comes with the dance as it was when that repeat ended.
pub type Happening = orbit(Kind) | knock(speed: F64) | repeat(Dance)

pub type Dance {
  pub readonly body: Body,
  pub readonly stack: Stack,
  pub readonly lead: Lead = :nobody,
  pub readonly grip: Grip = :waiting,
  // The last gesture, and how far through it she is.
  pub readonly gesture: Gesture,
  pub readonly phase: F64 = 0.0,
  pub readonly is_players_gesture: Bool = false,
  // This stays after the hoops have fallen, to tell how small she got.
  pub readonly shrinking: Shrinking? = none,
  // What she's been asked to wear. Her body takes a moment to change into it.
  pub readonly outfit: Outfit = Outfit {},
  // How many runs of "Smaller each time" she has begun.
  runs: Int = 0,
  // For how long in this drag she has held the hoops with no loop, since she last let them fly.
  pub readonly ticks_waited: Int = 0,
  // For how many seconds all the hoops have been on the floor.
  seconds_down: F64 = 0.0,
  // How the hoops have kept pace since she last let them fly.
  pub readonly beat: Beat = Beat(),
}
  // A stack's hoops are listed from the top, so this says that none ever passes another.
  claim every pub method except [perform, change_hoops] {
    rules.are_same_hoops(old @stack.hoops, @stack.hoops)
  }
  // These five have claims of their own. Nothing else moves a hoop, or counts any part of an orbit.
  claim every pub method except [perform, change_hoops, advance, finish_dressing, pick_up] {
    identical(@stack, old @stack)
  }
  // She only picks up a hoop when she's asked to.
  claim every pub method except [perform, change_hoops, pick_up] {
    rules.are_no_more_taken(old @stack.hoops, @stack.hoops)
  }
  // She never lets the hoops fly until she has gathered every one.
  claim every pub method {
    if old @grip != :released and @grip == :released { rules.are_in_her_hands(@stack.hoops, @body) }
  }
  // A repeat that may set a record is danced wholly with the same loop, hoops and clothes.
  claim every pub method {
    if @is_shrinking()
        and @shrinking is some(shrinking)
        and shrinking.done > 0.0
        and not shrinking.is_mixed {
      identical((@gesture, @outfit), old (@gesture, @outfit))
        and rules.are_same_hoops(old @stack.hoops, @stack.hoops)
    }
  }

pub fn Dance.new(kinds: Kinds) -> Dance {
  claim rules.are_fresh(result.stack.hoops, kinds)

  var dance = Dance { body: Body {}, stack: Stack(kinds, Body {}), gesture: opening_loop() }
  dance.start_over()
  dance
}

// She gathers the hoops, and dances the last gesture by herself.
pub fn Dance.start_over(edit self) {
  @grip = :ready
  @shrinking = none
  @lead = :herself(Routine(@body, @gesture, @phase))
}

pub fn Dance.is_holding(self, hoop: Hoop) -> Bool { @grip != :released or hoop.is_picked_up() }

pub fn Dance.can_pick_up(self, index: Int) -> Bool {
  require 0 <= index < @stack.hoops.size

  claim result
    == (@grip == :released and not @is_shrinking() and rules.is_left_behind(@stack.hoops, index))

  @grip == :released
    and not @is_shrinking()
    and @stack.is_down(index)
    and not @stack.circling().is_empty()
}

// She lifts a fallen hoop and sends it off again, while the others go on.
pub fn Dance.pick_up(edit self, index: Int) {
  require 0 <= index < @stack.hoops.size

  claim if old @can_pick_up(index) {
    rules.are_taken(old @stack.hoops, @stack.hoops, index)
  } else {
    identical(@stack, old @stack)
  }

  // It never starts the dance over, or takes away an orbit.
  claim identical(self, Dance { ..old self, stack: @stack })
  claim rules.keep_levels_and_orbits(old @stack.hoops, @stack.hoops)

  if @can_pick_up(index) { @stack.pick_up(index) }
}

// She repeats the last gesture, smaller each time, until the hoops are all down.
pub fn Dance.shrink(edit self) {
  // Unless she says that they're slipping, she doesn't gather the hoops once she's at her tempo.
  claim if old (@grip == :released
      and not is_any_slipping(self)
      and @tempo().is_near(@gesture.tempo, 0.2)) {
    @grip == :released
  }

  if @lead is :player(_) { return }
  is_settled = can_carry_on(self) and @tempo().is_near(@gesture.tempo, tempo_tolerance)
  if not is_settled { @start_over() }
  @runs += 1
  @shrinking = Shrinking(@runs, @gesture.width)
}

// The dance as it would be if she stopped shrinking, and kept to this width.
pub fn Dance.staying_at(self, width: F64) -> Dance {
  Dance { ..self, gesture: Gesture { ..@gesture, width }, shrinking: none }
}

pub fn Dance.note(edit self, record: Record) {
  // Finding a record never disturbs the dance.
  claim identical(self, Dance { ..old self, shrinking: @shrinking })
  claim identical((@width(), @shrinking?.done), old (@width(), @shrinking?.done))

  if edit @shrinking is some(shrinking) { shrinking.note(record) }
}

pub fn Dance.is_shrinking(self) -> Bool { @shrinking is not none and @lead is :herself(_) }

// The width of the loop that she's aiming for.
pub fn Dance.width(self) -> F64 {
  if @is_shrinking() and @shrinking is some(shrinking) { shrinking.width } else { @gesture.width }
}

// Changes the size or the tempo of the last gesture, and keeps its shape.
pub fn Dance.adjust(edit self, width: F64, tempo: F64) {
  (@gesture.width, @gesture.tempo) = (max(width, narrowest), tempo)
  @shrinking = none
  if @lead is :nobody or (@lead is :herself(_) and @grip != :released) { @start_over() }
}

pub fn Dance.perform(edit self, setting: Setting) {
  claim rules.are_fresh(@stack.hoops, setting.hoops)

  (@outfit, @body.outfit) = (setting.outfit, setting.outfit)
  @gesture = setting.gesture
  @is_players_gesture = false
  @stack = Stack(setting.hoops, @body)
  @start_over()
}

pub fn Dance.setting(self) -> Setting {
  Setting { hoops: @stack.hoops.map(hoop => hoop.kind), outfit: @outfit, gesture: @gesture }
}

// If she's shrinking her loop, she goes on from this size, but the new clothes have to earn their
// own record.
pub fn Dance.wear(edit self, outfit: Outfit) {
  @outfit = outfit
  if @is_shrinking() and edit @shrinking is some(shrinking) { shrinking.change_clothes() }
}

pub fn Dance.finish_dressing(edit self) {
  claim rules.are_only_cleared(old @stack.hoops, @stack.hoops, @body)

  @body.outfit = @outfit
  @stack.make_room_for(@body)
}

// Other hoops, or another order, make a new stack.
pub fn Dance.change_hoops(edit self, kinds: Kinds) {
  claim rules.are_fresh(@stack.hoops, kinds)

  @stack = Stack(kinds, @body)
  if @lead is :player(_) { @grip = :waiting } else { @start_over() }
}

// The player can join in with a loop of their own that's going well. For any other, they'd have to
// guess its direction and tempo, so she gathers the hoops and waits for theirs.
pub fn Dance.take_hold(edit self) {
  claim if old (@grip == :released and not is_any_slipping(self) and @is_players_gesture) {
    @grip == :released
  }

  if not (@is_players_gesture and can_carry_on(self)) { @grip = :waiting }
  @shrinking = none
  @ticks_waited = 0
  @lead = :player(Hand(@body))
}

// She carries on with the last gesture, from the point in it that suits the hoops.
pub fn Dance.let_go(edit self) {
  if @lead is not :player(_) { return }
  if @grip != :released or @stack.are_all_down() { return @start_over() }
  @phase = phase_to_suit(@stack.circling(), @body, @gesture.shape)
  @lead = :herself(Routine(@body, @gesture, @phase))
}

pub fn Dance.tempo(self) -> F64 {
  if @lead is :herself(routine) { routine.tempo } else { @gesture.tempo }
}

// One tick, in which the player's hand moved by `drag`.
pub fn Dance.advance(edit self, drag: Point, edit happenings: List<Happening>) {
  claim if old @grip == :released {
    rules.are_counted(old @stack.hoops, @stack.hoops, @body)
      and rules.are_only_pushed(old @stack.hoops, @stack.hoops, @body)
  } else {
    every hoop in @stack.hoops { hoop.orbits == Orbits() }
  }

  // No orbit is lost while the hoops fly, and one that she has picked up is soon flying too.
  claim if old @grip == :released {
    rules.are_nearer_flying(old @stack.hoops, @stack.hoops)
      and every i, hoop in @stack.hoops { hoop.orbits.count >= (old @stack.hoops)[i].orbits.count }
  }

  // She neither stops dancing nor starts over while she's lifting a hoop.
  claim if any hoop in @stack.hoops { hoop.pickup is not none } {
    @grip == :released and (@lead is :nobody) == (old @lead is :nobody)
  }

  // She never takes all the hoops back in her hands by herself, until they're on the floor.
  claim if old @grip == :released and @grip != :released { rules.are_all_down(@stack.hoops) }

  // A hoop that's off her or on the floor has nothing toward its next orbit, and gains none.
  claim every i, hoop in @stack.hoops {
    if rules.gap_between(hoop, @body) > 0.002 or hoop.level == 0 {
      hoop.orbits.swept == 0 and hoop.orbits.count <= (old @stack.hoops)[i].orbits.count
    }
  }

  @body.outfit += (@outfit - @body.outfit) * dressing_ease
  @phase = (@phase + @tempo() * tick).floor_mod(1.0)
  @move_hips(drag)
  if @grip == :released { @fly(edit happenings) } else { @hold() }
}

fn Dance.move_hips(edit self, drag: Point) {
  width = @width()
  match edit @lead {
    :herself(routine) => routine.lead(edit @body, Gesture { ..@gesture, width }, @phase)
    :nobody => @body.move_hips(@body.hips * settling)
    :player(hand) => {
      found = hand.lead(edit @body, drag) else return
      (@gesture, @phase) = (found.gesture, found.phase)
      @is_players_gesture = true
      if @grip == :waiting { @grip = :ready }
    }
  }
}

// The hoops hang in front of her, so she lets go at the point in her loop that suits a hoop there.
fn Dance.hold(edit self) {
  @stack.gather(@body)
  @beat = Beat()
  if @grip == :waiting { @ticks_waited += 1 }
  if @grip != :ready or not @stack.is_gathered(@body) { return }
  way = @gesture.shape.way_to_fling(point(0.0, 1.0), @phase) else return
  @stack.fling(@body, @tempo() * way)
  @grip = :released
  @ticks_waited = 0
}

fn Dance.fly(edit self, edit happenings: List<Happening>) {
  counts = @stack.hoops.map(hoop => hoop.orbits.count)
  knock = if @stack.has_picked_up() { @advance_picking_up() } else { @stack.advance(@body) }
  if knock > 0.0 { happenings.push(:knock(knock)) }
  for i, hoop in @stack.hoops {
    if hoop.orbits.count > counts[i] { happenings.push(:orbit(hoop.kind)) }
  }

  @beat.follow(@stack.hoops, @body, @tempo(), are_all_in_step(self))
  if @is_shrinking() { @count_repeats(edit happenings) }

  @seconds_down = if @stack.are_all_down() { @seconds_down + tick } else { 0.0 }
  if @seconds_down > 0.0 and @lead is :herself(_) { @lead = :nobody }
  if @seconds_down > seconds_before_another_go and @lead is :player(_) { @grip = :waiting }
}

// The stack's tick, with her hands at work before and after it.
fn Dance.advance_picking_up(edit self) -> F64 {
  @stack.raise_picked_up()
  knock = @stack.advance(@body)
  way = way_to_send(@stack.hoops, @gesture.shape)
  @stack.carry_picked_up(@body, @gesture.shape.angle_at(@phase, way), @tempo() * way)
  knock
}

fn Dance.count_repeats(edit self, edit happenings: List<Happening>) {
  tempo = @tempo()
  if not (edit @shrinking is some(shrinking) and shrinking.follow(tempo)) { return }
  happenings.push(:repeat(copy self))
  if edit @shrinking is some(shrinking) { shrinking.end_repeat() }
}
