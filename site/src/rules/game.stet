// The game's three rules: each launch recoils, each swim costs a turn, and the family is gathered
// when it stands on one floe.
import ./aim { Aim }
import ./family { Penguin, Perch, penguin_radius }
import ./floe { Floe, tick_seconds }
import ./geometry { Vector, distance }
import ./jam { ease, is_jammed }
import ./lagoon { Lagoon }
import ./landing { Landing, fits_fully_on_all_floes, nearest_free_landing }
import ./slide { Slide, Stop }

// The currents run for this long after each launch, so the ice waits while the player thinks.
const current_ticks = 90

// Floes that collide are parted within this many ticks. Any longer, and they're jammed.
const longest_crunch = 40

// A turn waits for a jam to ease, but only until this long after the launch, so that it does end.
const jam_ticks = 720

const swim_speed = 260.0
pub const climb_ticks = 36

// A penguin that falls in treads water until the ice stops, and then swims for an edge.
pub type Motion =
  | standing
  | sliding(Slide)
  | treading(point: Vector)
  | swimming(point: Vector, landing: Landing)
  | climbing(ticks: Int, landing: Landing)

pub fn Motion.is_wet(self) -> Bool { self is :treading(_) | :swimming(_, _) | :climbing(_, _) }

pub type Event = stopped(Stop) | climbed_out

pub type Game {
  pub readonly lagoon: Lagoon,
  pub readonly penguins: List<Penguin>,
  // This is the penguin that was launched last. All the others are standing.
  pub readonly mover: Int = 0,
  pub readonly motion: Motion = :standing,
  pub readonly is_at_rest: Bool = true,
  ticks_since_launch: Int = 0,
  ticks_jammed: Int = 0,
  pub readonly launches: Int = 0,
  pub readonly swims: Int = 0,
}
  // No turn ends with a penguin left sliding or in the water.
  claim if @is_at_rest { @motion is :standing }

  // From start to finish, a slide's velocity is its momentum over the penguin's mass.
  claim if @motion is :sliding(slide) {
    @penguins.get(@mover) is some(slider)
      and identical(slide.velocity, slide.momentum.vector() / slider.member.mass)
  }

  // Nobody swims to a spot that's taken by a ridge or another penguin, unless it's going back to
  // its own.
  claim if @motion is :swimming(_, goal) | :climbing(_, goal) {
    0 <= @mover < @penguins.size
      and (identical(goal.perch, @penguins[@mover].perch)
        or perch_fits_fully_on_all_floes(@lagoon.floes, @penguins, @mover, goal.perch))
  }

spec fn perch_fits_fully_on_all_floes(
  floes: [Floe],
  family: [Penguin],
  swimmer: Int,
  perch: Perch,
) -> Bool {
  if not (0 <= perch.floe < floes.size) { return false }
  point = perch.point(floes)
  (every i, other in family {
    i == swimmer
      or (0 <= other.perch.floe < floes.size
        and distance(other.perch.point(floes), point) >= 2.0 * penguin_radius)
  }) and fits_fully_on_all_floes(floes, [], point)
}

// A graze is up to 3 units deep. A penguin is 34 wide, and a ridge is 16.
spec fn perch_fits_with_graze_on_own_floe(
  floes: [Floe],
  family: [Penguin],
  mover: Int,
  perch: Perch,
) -> Bool {
  Perch { floe, spot } = perch
  0 <= floe < floes.size
    and (every ridge in floes[floe].ridges { not (ridge.distance_to(spot) < 22.0) })
    and every i, other in family {
      i == mover or other.perch.floe != floe or not (distance(other.perch.spot, spot) < 31.0)
    }
}

pub fn Game.new(take lagoon: Lagoon, take penguins: List<Penguin>) -> Game {
  Game { lagoon, penguins }
}

pub fn Game.turns(self) -> Int { @launches + @swims }

pub fn Game.motion_of(self, penguin: Int) -> Motion {
  if penguin == @mover { @motion } else { :standing }
}

pub fn Game.point_of(self, penguin: Int) -> Vector {
  match @motion_of(penguin) {
    :standing => @penguins[penguin].perch.point(@lagoon.floes)
    :sliding(slide) => slide.point
    :treading(point) | :swimming(point, _) => point
    :climbing(ticks, landing) =>
      landing.water.mix(landing.perch.point(@lagoon.floes), F64(ticks) / F64(climb_ticks))
  }
}

pub fn Game.is_gathered(self) -> Bool {
  claim result
    == (@motion is :standing and every a in @penguins {
      every b in @penguins { a.perch.floe == b.perch.floe }
    })

  @motion is :standing and @penguins.all(penguin => penguin.perch.floe == @penguins[0].perch.floe)
}

pub fn Game.can_launch(self) -> Bool { @is_at_rest and not @is_gathered() }

// Returns false, and does nothing, if the last turn is still playing out or the game is won.
pub fn Game.launch(edit self, aim: Aim) -> Bool {
  require 0 <= aim.penguin < @penguins.size

  spec launched = (old @penguins)[aim.penguin]
  spec before = old @lagoon.floes
  spec under = launched.perch.floe
  claim result == (old @is_at_rest and not old @is_gathered())
  claim if result { @turns() == old @turns() + 1 } else { identical(self, old self) }

  // The penguin gets the push that was aimed, and its floe gets an equal and opposite one.
  claim if result {
    @mover == aim.penguin
      and @motion is :sliding(slide)
      and slide.momentum == aim.push(launched.member)
      and @lagoon.floes[under].momentum.x == before[under].momentum.x - slide.momentum.x
      and @lagoon.floes[under].momentum.y == before[under].momentum.y - slide.momentum.y
  }

  // Both pushes act where the penguin stood, so one that's off center turns the floe.
  claim if result {
    @motion is :sliding(slide)
      and identical(slide.point, launched.perch.point(before))
      and identical(
        @lagoon.floes[under],
        before[under].shoved(slide.momentum.opposite(), slide.point),
      )
  }

  // Even from the very rim, it has its whole skim ahead of it.
  claim if result { @motion is :sliding(slide) and slide.ticks_over_water == 0 }

  // No other ice is disturbed, and nobody is lost or moved.
  claim every i in 0..before.size { i == under or identical(@lagoon.floes[i], before[i]) }
  claim identical(@penguins, old @penguins)

  if not @can_launch() { return false }
  Penguin { member, perch } = @penguins[aim.penguin]
  point = perch.point(@lagoon.floes)
  push = aim.push(member)
  @lagoon.floes[perch.floe].shove(push.opposite(), point)
  @mover = aim.penguin
  @motion = :sliding(Slide { point, velocity: push.vector() / member.mass, momentum: push })
  @is_at_rest = false
  @ticks_since_launch = 0
  @launches += 1
  true
}

pub fn Game.tick(edit self) -> Event? {
  // Falling in costs exactly one turn, and nothing else that happens after a launch costs any.
  spec was_dry = not old @motion.is_wet()
  claim @turns() == old @turns() + (if was_dry and @motion.is_wet() { 1 } else { 0 })

  // Only a slide ends in the water, and only a launch starts a slide. So nobody pays twice.
  claim if (was_dry and @motion.is_wet()) or @motion is :sliding(_) { (old @motion) is :sliding(_) }

  // A slide keeps the momentum that its floe lost, until it stops.
  claim if @motion is :sliding(slide) {
    (old @motion) is :sliding(earlier) and slide.momentum == earlier.momentum
  }

  // Each step of a slide sees the whole lagoon and the rest of the family, and its outcome stands.
  claim if (old @motion) is :sliding(earlier) {
    (slide, stop) = earlier.advanced(old @lagoon, old @other_perches())
    match stop {
      some(end) => identical(result, some(Event.stopped(end)))
      none => identical(@motion, :sliding(slide))
    }
  }

  // Each stop is reported once, and the penguin is then where the report says.
  claim (result is some(:stopped(_)))
    == ((old @motion) is :sliding(_) and @motion is not :sliding(_))
  claim if result is some(:stopped(stop)) {
    match stop.perch {
      some(perch) => @motion is :standing and identical(@penguins[@mover].perch, perch)
      none => @motion is :treading(point) and identical(point, stop.point)
    }
  }

  // A swim begins where the slide ended.
  claim if (old @motion) is :sliding(slide) and @motion is :treading(point) {
    result is some(:stopped(stop))
      and identical(
        point,
        if stop.hit is none { slide.point + slide.velocity * tick_seconds } else { slide.point },
      )
  }

  // The penguin stays there until the ice has stopped, and then sets off.
  claim if (old @motion) is :treading(point) {
    identical(@point_of(@mover), point) and (@motion is :swimming(_, _)) == old @has_ice_stopped()
  }

  // The ice then stays put, so the edge that it picked stays the nearest free one.
  claim if @motion is :swimming(_, _) | :climbing(_, _) or (old @motion) is :climbing(_, _) {
    identical(@lagoon, old @lagoon)
  }

  // A swim makes for the nearest free edge, keeps to it, and ends with the penguin standing there.
  claim match old @motion {
    :treading(point) => @motion is :treading(_)
      or (@motion is :swimming(_, goal)
        and match nearest_free_landing(@lagoon, @other_perches(), point) {
          some(nearest) => identical(goal, nearest)
          none => identical(goal.perch, @penguins[@mover].perch)
        })
    :swimming(_, goal) | :climbing(_, goal) => match @motion {
      :swimming(_, landing) | :climbing(_, landing) => identical(landing, goal)
      else => @motion is :standing and identical(@penguins[@mover].perch, goal.perch)
    }
    else => @motion is not :swimming(_, _) and @motion is not :climbing(_, _)
  }

  // Nobody takes a new spot inside a ridge or penguin of that floe, whether by a slide or a swim.
  claim every i, penguin in @penguins {
    identical(penguin.perch, (old @penguins)[i].perch)
      or perch_fits_with_graze_on_own_floe(old @lagoon.floes, old @penguins, i, penguin.perch)
      or perch_fits_fully_on_all_floes(old @lagoon.floes, old @penguins, i, penguin.perch)
  }

  // However the ice moves, the rest of the family keeps its footing.
  claim @penguins.size == old @penguins.size and @mover == old @mover
  claim every i in 0..@penguins.size { i == @mover or identical(@penguins[i], (old @penguins)[i]) }

  // A penguin keeps the perch that it left until it stands again, and is always the same penguin.
  claim if @motion is not :standing or (old @motion) is :standing {
    identical(@penguins, old @penguins)
  }

  claim every i, penguin in @penguins { penguin.member == (old @penguins)[i].member }

  // Nothing moves between turns.
  claim if old @is_at_rest { identical(self, old self) and result is none }

  if @is_at_rest { return none }
  match @motion {
    :sliding(slide) => {
      stop = @slide_on(slide)
      @move_ice()
      return stop.map(it => Event.stopped(it))
    }
    :treading(point) => if @has_ice_stopped() { @head_for_edge(point) } else { @move_ice() }
    :swimming(point, landing) => @motion = after_stroke(point, landing)
    :climbing(ticks, landing) if ticks < climb_ticks => @motion = :climbing(ticks + 1, landing)
    :climbing(_, landing) => {
      @stand_on(landing.perch)
      return :climbed_out
    }
    :standing => if @has_ice_stopped() { @is_at_rest = true } else { @move_ice() }
  }

  none
}

fn Game.slide_on(edit self, take slide: Slide) -> Stop? {
  proved require identical(@motion, :sliding(slide))

  // The floe whose ridge or penguin stops a slide gets all of its momentum.
  spec before = old @lagoon.floes
  claim if result is some(stop) and stop.hit is some(hit) {
    @lagoon.floes[hit.floe].momentum.x == before[hit.floe].momentum.x + old slide.momentum.x
      and @lagoon.floes[hit.floe].momentum.y == before[hit.floe].momentum.y + old slide.momentum.y
  }

  // It's pushed at the place where the penguin stopped, and no other floe is pushed at all.
  claim every i, floe in before {
    identical(
      @lagoon.floes[i],
      if result is some(stop) and stop.hit?.floe == i {
        floe.shoved(old slide.momentum, stop.point)
      } else {
        floe
      },
    )
  }

  stop = slide.advance(@lagoon, @other_perches()) else {
    @motion = :sliding(slide)
    return none
  }

  if stop.hit is some(hit) { @lagoon.floes[hit.floe].shove(slide.momentum, stop.point) }
  if stop.perch is some(perch) {
    @stand_on(perch)
  } else {
    @motion = :treading(stop.point)
    @swims += 1
  }

  stop
}

fn Game.stand_on(edit self, perch: Perch) {
  @penguins[@mover].perch = perch
  @motion = :standing
}

// If no edge at all is free, the penguin goes back to where it stood, which nobody can have taken.
fn Game.head_for_edge(edit self, point: Vector) {
  proved require not @is_at_rest

  perch = @penguins[@mover].perch
  start = perch.point(@lagoon.floes)
  way_back = Landing { water: start, edge: start, perch }
  others = @other_perches()
  nearest = nearest_free_landing(@lagoon, others, point)
  if nearest is some(goal) {
    proof fits_means_room(@lagoon.floes, @penguins, @mover, others, goal.perch)
  }

  @motion = :swimming(point, nearest else way_back)
}

// A penguin that fits among the others' perches has room among the whole family.
proof fn fits_means_room(
  floes: [Floe],
  family: [Penguin],
  swimmer: Int,
  others: [Perch],
  perch: Perch,
) {
  require 0 <= perch.floe < floes.size
  require every other in others { 0 <= other.floe < floes.size }
  require fits_fully_on_all_floes(floes, others, perch.point(floes))
  require every i, penguin in family {
    i == swimmer or any other in others { identical(other, penguin.perch) }
  }

  claim perch_fits_fully_on_all_floes(floes, family, swimmer, perch)
}

fn after_stroke(point: Vector, landing: Landing) -> Motion {
  stroke = swim_speed * tick_seconds
  if distance(point, landing.water) <= stroke { return :climbing(0, landing) }
  :swimming(point + (landing.water - point).normalize_or_zero() * stroke, landing)
}

fn Game.other_perches(self) -> List<Perch> {
  // Everyone is there but the penguin that was launched.
  claim result.size == @penguins.size - 1
  claim every i, penguin in @penguins {
    i == @mover or identical(result[if i < @mover { i } else { i - 1 }], penguin.perch)
  }

  var perches = @penguins.map(penguin => penguin.perch)
  perches.remove(@mover)
  perches
}

fn Game.is_current_running(self) -> Bool {
  @ticks_since_launch < current_ticks and not @lagoon.currents.is_empty()
}

fn Game.has_ice_stopped(self) -> Bool {
  @lagoon.is_still()
    and not @is_current_running()
    and (@ticks_since_launch >= jam_ticks or @ticks_jammed == 0)
}

fn Game.move_ice(edit self) {
  proved require @motion is :standing | :sliding(_) | :treading(_)

  if @is_current_running() { @lagoon.flow() } else { @lagoon.stop_slow_ice() }
  @lagoon.drift()
  @ticks_jammed = if is_jammed(@lagoon) { @ticks_jammed + 1 } else { 0 }
  if @ticks_jammed > longest_crunch { ease(edit @lagoon) }
  @ticks_since_launch += 1
}
