// Plays a turn a tick at a time, and checks it against the README's rules by measuring a chart.
import ../rules/aim { Aim }
import ../rules/forecast { forecast }
import ../rules/game { Game }
import ../rules/geometry { Vector, xy }
import ./chart { Chart, Line, chart_for, gap_to_slush, standing_point }

// A slide looks one tick ahead, and can't foresee that a floe will bounce off something in that
// tick. So a penguin may graze a ridge or another penguin by this much, and still stand there.
const graze = 3.0

// In one tick, nothing closes on anything else by more than this.
const longest_step = 15.0

// A swimmer may keep this much further from something than it has to.
const berth = 0.01

const rounding = 1e-6
const ten_seconds = 1200

// Returns false if the game is already won.
pub fn play_fair_turn(edit game: Game, aim: Aim) -> Bool {
  outlook = forecast(game, aim) else {
    expect game.is_gathered()
    return false
  }

  turns_before = game.turns()
  expect game.launch(aim)
  var ticks = watch_slide(edit game, aim)
  is_wet = game.motion is not :standing
  if is_wet { ticks += watch_swim(edit game) }
  for _ in ticks..ten_seconds { _ = game.tick() }

  expect game.is_at_rest and game == outlook.after
  expect game.turns() - turns_before == (if is_wet { 2 } else { 1 })
  expect_nothing_overlaps(game)
  true
}

// Returns how many ticks it took.
fn watch_slide(edit game: Game, aim: Aim) -> Int {
  angle = F64(aim.heading).to_radians()
  step = xy(angle.sin(), -angle.cos()) * (F64(160 + 40 * aim.strength) / 120.0)
  var point = standing_point(game, game.mover), skimmed = 0

  // It may start with a neighboring floe's ridge or penguin pressed against it.
  least_room = min(chart_for(game, game.mover).room_at(point), 0.0) - graze
  for tick in 1..=ten_seconds {
    chart = chart_for(game, game.mover)
    expect chart.room_at(point) > least_room
    if game.tick() is some(:stopped(stop)) and stop.hit is some(hit) {
      expect (stop.point - point).length() < rounding
      expect chart.plates[hit.floe].room_at(point) < longest_step
      under = chart.plates.find_where(plate => plate.gap_to(point) <= 0.0)
      has_room = under is some(floe) and chart.plates[floe].room_at(point) >= -graze
      expect stop.perch?.floe == (if has_room { under } else { none })
      expect (game.point_of(game.mover) - point).length() < longest_step
      return tick
    }

    expect (game.point_of(game.mover) - (point + step)).length() < 1e-4
    point = game.point_of(game.mover)
    skimmed = if chart.gap_to_ice(point) > 0.0 { skimmed + 1 } else { 0 }
    is_snagged = chart.gap_to_rock(point) < 17.0 or gap_to_slush(point) < 0.0
    expect game.motion.is_wet() == (skimmed > 32 or (skimmed > 0 and is_snagged))
    if game.motion.is_wet() { return tick }
  }

  panic("the slide never ended")
}

// Returns how many ticks it took.
fn watch_swim(edit game: Game) -> Int {
  splash = game.point_of(game.mover)
  var point = splash, edge: Vector? = none
  for tick in 1..=ten_seconds {
    _ = game.tick()
    expect (game.point_of(game.mover) - point).length() < 2.2
    point = game.point_of(game.mover)
    if game.motion is :climbing(_, landing) { edge = landing.edge }
    if game.motion is :standing {
      expect_nearest_free_edge(game, splash, edge else panic("it never climbed"))
      return tick
    }
  }

  panic("the swim never ended")
}

fn expect_nearest_free_edge(game: Game, splash: Vector, edge: Vector) {
  chart = chart_for(game, game.mover)
  inland = standing_point(game, game.mover) - edge
  expect chart.plates[game.penguins[game.mover].perch.floe].gap_to(edge).abs() < rounding
  expect inland.length().is_near(22.0, rounding)
  expect room_to_spare(chart, edge, inland / -22.0) > -rounding

  for plate in chart.plates {
    for side in plate.rim {
      expect free_edge_within(chart, side, splash, (edge - splash).length() - berth) is none
    }
  }
}

// This is negative if the edge isn't free.
fn room_to_spare(chart: Chart, edge: Vector, outward: Vector) -> F64 {
  water = edge + outward * 10.0
  to_swim = min(min(chart.gap_to_ice(water), gap_to_slush(water)), chart.gap_to_rock(water) - 10.0)
  min(to_swim, min(chart.room_at(edge), chart.room_at(edge - outward * 22.0)))
}

// Walks along a side, a quarter of a unit at a time.
fn free_edge_within(chart: Chart, side: Line, splash: Vector, reach: F64) -> Vector? {
  if side.gap_to(splash) >= reach { return none }
  length = (side.to - side.from).length()
  along = (side.to - side.from) / length
  for step in 0..=(4.0 * length).floor().to_int_clamped() {
    edge = side.from + along * (F64(step) / 4.0)
    if (edge - splash).length() < reach
        and room_to_spare(chart, edge, xy(along.y, -along.x)) > berth {
      return edge
    }
  }

  none
}

pub fn expect_nothing_overlaps(game: Game) {
  for i, penguin in game.penguins {
    plate = chart_for(game, i).plates[penguin.perch.floe]
    expect plate.gap_to(standing_point(game, i)) < rounding
    expect plate.room_at(standing_point(game, i)) > -graze
  }

  // Floes are parted one pair at a time, so in a jam they may be left a hair inside something.
  hair = 0.5
  chart = chart_for(game, game.mover)
  for i, plate in chart.plates {
    for rock in chart.rocks { expect plate.gap_to(rock.center) - rock.radius > -hair }
    for side in plate.rim {
      expect gap_to_slush(side.from) > -hair
      for j, other in chart.plates { expect i == j or other.gap_to(side.from) > -hair }
    }
  }
}
