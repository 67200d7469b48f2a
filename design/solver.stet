// Searches for short routes through a level, to set its par. It tries only launches that leave a
// few degrees to spare, so that a person could find the same route.
import /site/src/rules/aim { Aim, Strength }
import /site/src/rules/forecast { forecast }
import /site/src/rules/game { Game }
import /site/src/rules/geometry { distance }

const strengths: List<Strength> = [4, 7, 10]
const degrees_per_step = 2
const steps = 360 / degrees_per_step

pub data Route { aims: List<Aim>, game: Game }

// All the shortest routes that it finds, if it keeps the `breadth` most promising at each turn.
pub fn shortest_routes(start: Game, most_turns: Size, breadth: Size) -> List<Route> {
  var by_turns = List.filled(most_turns + 2, List<Route>())
  by_turns[0].push(Route { aims: [], game: start })
  for turns in 0..=most_turns {
    var routes = replace(edit by_turns[turns], [])
    won = routes.filter(route => route.game.is_gathered())
    if not won.is_empty() or turns == most_turns { return won }
    routes.sort_by(route => scatter(route.game))
    routes.truncate(breadth)
    for next in routes.flat_map(continuations) { by_turns[next.game.turns()].push(next) }
  }

  []
}

pub fn continuations(route: Route) -> List<Route> {
  var aims = List<Aim>()
  for penguin in 0..route.game.penguins.size {
    for strength in strengths { aims.append(forgiving_aims(route.game, penguin, strength)) }
  }

  aims.filter_map(aim => Route {
    aims: route.aims + [aim],
    game: (try forecast(copy route.game, aim)).after,
  })
}

// A spread of the aims that end on the same floe as their neighbors on both sides.
fn forgiving_aims(game: Game, penguin: Int, strength: Strength) -> List<Aim> {
  aims = List.filled_by(steps, step => Aim { penguin, heading: step * degrees_per_step, strength })
  ends = aims.map(aim => floe_reached(copy game, aim))
  var chosen = List<Aim>(), run = 0
  for step, end in ends {
    if end != ends[(step + 1) % steps] or end != ends[(step - 1).floor_mod(steps)] {
      run = 0
      continue
    }

    // Crossings matter most, so more of them are kept.
    spacing = if end is none or end == game.penguins[penguin].perch.floe { 20 } else { 5 }
    if run % spacing == 0 { chosen.push(aims[step]) }
    run += 1
  }

  chosen
}

// This is none for a slide that ends in the water.
fn floe_reached(take game: Game, aim: Aim) -> Int? {
  if not game.launch(aim) { panic("the game is over") }
  loop {
    if game.tick() is some(:stopped(stop)) { return stop.perch?.floe }
  }
}

// How far the family is from being gathered.
pub fn scatter(game: Game) -> F64 {
  var total = 0.0
  for i, penguin in game.penguins {
    for j, other in game.penguins[..i] {
      if penguin.perch.floe == other.perch.floe { continue }
      total += 200.0 + distance(game.point_of(i), game.point_of(j))
    }
  }

  total
}
