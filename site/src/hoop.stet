// One hoop. It stays level, rolls around her on its inner edge, and slides along her slopes.
import math { tau }

import ./body { Body, tick }
import ./contact { Meeting }
import ./orbits { Bearing, Orbits, full_turn }
import ./outline { knees }
import ./plane { Point, angle_of, limited, origin, point, quarter_turn }
import ./rules

// Gravity is gentler than on Earth, so that a hand on a mouse can keep up.
pub const gravity = 5.5

// The part of its speed that a hoop loses for each meter of air, and for each second on the floor.
pub const air_drag = 0.04
pub const floor_drag = 7.0

// Her clothes give a little, so a hoop that's this near is still touching her.
const cloth = 0.002

pub const micrometers_per_meter = 1_000_000.0

// In micrometers.
pub const thickness = 24_000

// A hoop's radius is to its inner edge.
pub table Kind | label: Str | radius: F64 {
  gold         | "Gold"     | 0.52
  coral        | "Coral"    | 0.47
  sky          | "Sky"      | 0.42
  mint         | "Mint"     | 0.38
  lilac        | "Lilac"    | 0.34
}

pub data Hoop {
  kind: Kind,
  // The height of its underside. It's in whole micrometers, so that no rounding can blur which of
  // two hoops is on top.
  level: Int,
  center: Point = origin,
  velocity: Point = origin,
  climb: F64 = 0.0,
  // How far it has turned about its own center, and how fast, in radians.
  turn: F64 = 0.0,
  spin: F64 = 0.0,
  // How many times a second it goes around her, which is negative if that's counterclockwise. Even
  // a hoop that's keeping up surges and lags, so this is averaged over about half a second.
  tempo: F64 = 0.0,
  // How hard she's pushing it, in meters a second squared.
  pressure: F64 = 0.0,
  orbits: Orbits = Orbits(),
  pickup: Pickup? = none,
}

// She has taken a hoop from the floor, and will send it off at the level `goal`.
pub data Pickup { goal: Int, ticks_left: Int }

pub fn Hoop.is_picked_up(self) -> Bool { @pickup is not none }

// One that's below her knees has fallen, though it may not have landed yet.
pub fn Hoop.is_circling(self) -> Bool { @height() > knees and not @is_picked_up() }

pub fn Hoop.height(self) -> F64 { F64(@level) / micrometers_per_meter }

// Where the hoop's center is, seen from her center line. It touches her on the opposite side.
pub fn Hoop.offset(self, body: Body) -> Point { @center - body.center_at(@height()) }

// How far from her center line the hoop's center can get.
pub fn Hoop.slack(self, body: Body) -> F64 { @kind.radius - body.radius_at(@height()) }

fn Hoop.room(self, body: Body) -> F64 { room_at(body, @kind, @center, @height()) }

fn Hoop.tempo_now(self, body: Body) -> F64 {
  offset = @offset(body)
  sweep = offset.cross(@velocity - body.velocity_at(@height()))
  sweep / max(offset.length_squared(), 0.0001) / tau
}

// Its tempo at this moment, which is negative only if it's turning back.
pub fn Hoop.headway(self, body: Body) -> F64 {
  if @tempo < 0.0 { -@tempo_now(body) } else { @tempo_now(body) }
}

// Sends it rolling around her at this tempo.
pub fn Hoop.fling(edit self, body: Body, tempo: F64) {
  claim identical(self, Hoop { ..old self, velocity: @velocity, spin: @spin, tempo })

  rolling = quarter_turn(@offset(body)) * (tempo * tau)
  @velocity = rolling + body.velocity_at(@height())
  @spin = tempo * tau * @slack(body) / @kind.radius
  @tempo = tempo
}

// For a tick, her hands move it this part of the way to resting against her, with its center in
// this direction. It moves with her. If it trailed behind, it would never get there in a quick
// loop.
pub fn Hoop.carry(edit self, body: Body, direction: Point, part: F64) {
  claim identical(self, Hoop { ..old self, center: @center })

  slack = @slack(body)
  carried = @offset(body) + body.velocity_at(@height()) * tick
  @center = body.center_at(@height()) + limited(carried.mix(direction * slack, part), slack)
}

// Moves it for one tick. Its level is left to the stack, which knows where the other hoops are.
pub fn Hoop.fly(edit self, body: Body, is_down: Bool) {
  claim @pickup == old @pickup
  claim @kind == old @kind and @level == old @level and @orbits == old @orbits
  claim rules.is_only_shoved(old self, self, body, is_down)
  claim identical(@center, old @center + @velocity * tick)
  claim if rules.is_way_clear(old self, body, is_down) {
    identical(@climb, old @climb - gravity * tick)
  }

  keeps = 1.0 - tick * (if is_down { floor_drag } else { air_drag * @velocity.length() })
  @velocity = @velocity * keeps
  @spin *= keeps

  // Friction goes by the climb that it really has, so gravity's share of this tick comes after.
  @meet(body)
  @climb -= gravity * tick
  @center += @velocity * tick
  @turn = (@turn + @spin * tick).floor_mod(tau)
  @tempo += (@tempo_now(body) - @tempo) * 2.0 * tick
}

// If another hoop stopped this one from riding up a slope, it's left a little way inside her.
pub fn Hoop.move_clear(edit self, body: Body) {
  claim identical(self, Hoop { ..old self, center: @center })
  claim rules.is_only_cleared(old @center, self, body)

  if @room(body) < 0.0 { @center = cleared(@center, @offset(body), @slack(body)) }
}

fn cleared(center: Point, offset: Point, slack: F64) -> Point {
  claim if slack >= 0.01 { rules.is_not_held_back(center, result, -offset) }

  center + (limited(offset, slack) - offset)
}

// Looks at whether and where it touches her. This has to come last in a tick, since a knock from
// another hoop can take it off her even as she shoves it. It's out if it's down or in her hands.
pub fn Hoop.follow_contact(edit self, body: Body, is_out: Bool) {
  claim identical(self, Hoop { ..old self, orbits: @orbits })
  claim rules.is_counted(old @orbits, self, body, is_out)

  is_touching = not is_out and @room(body) <= cloth
  @orbits = @orbits.after(if is_touching { bearing_of(-@offset(body)) } else { none })
}

// Lets her body shove the hoop.
fn Hoop.meet(edit self, body: Body) {
  claim identical(self, Hoop {
    ..old self,
    velocity: @velocity,
    spin: @spin,
    climb: @climb,
    pressure: @pressure,
  })

  spec height_ahead = old (@height() + @climb * tick)
  spec center_ahead = old (@center + @velocity * tick)
  claim if rules.gap_at(body, @kind, center_ahead, height_ahead) >= 0.0 {
    @pressure == 0.0 and identical(self, Hoop { ..old self, pressure: @pressure })
  }

  claim if (body.center_at(height_ahead) - center_ahead).normalize() is some(direction)
      and @pressure <= 10_000.0 {
    rules.is_not_held_back(old @velocity, @velocity, direction)
  }

  (center, height) = (@center + @velocity * tick, @height() + @climb * tick)
  outward = (body.center_at(height) - center).normalize() else point(0.0, -1.0)
  around = quarter_turn(outward)
  overlap = -room_at(body, @kind, center, height)
  slope = (overlap + room_at(body, @kind, center, height + 0.001)) / 0.001
  slip = (@velocity - body.velocity_at(height)).dot(around) + @spin * @kind.radius

  shove = Meeting { overlap, slope, slip, climb: @climb }.shove()
  @pressure = shove.push / tick
  if shove.push == 0.0 { return }

  @velocity = shove.added_to(@velocity, outward)
  @spin += shove.rub_around / @kind.radius
  @climb += slope * shove.push + shove.rub_up
}

// The room between her and a hoop that's there, which is negative if they'd overlap.
fn room_at(body: Body, kind: Kind, center: Point, height: F64) -> F64 {
  kind.radius - body.radius_at(height) - (center - body.center_at(height)).length()
}

// The climb that would cross this many micrometers in one tick.
pub fn speed_to_cross(gap: Int) -> F64 { F64(gap) / micrometers_per_meter / tick }

pub fn bearing_of(direction: Point) -> Bearing {
  angle_of(direction).to_degrees().round().to_int_clamped(-180, 180).floor_mod(full_turn)
}
