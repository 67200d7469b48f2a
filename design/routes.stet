// Prints the shortest routes through each level: one for each order of moves, and how many like it
// were found. Run it with `stet run design/routes.stet --release`.
import parallel
import ./solver { Route, shortest_routes }
import /site/src/levels/level { Level }
import /site/src/levels/levels { levels }

fn main() {
  for text in parallel.map(levels, level => report(level)) { Console.print(text) }
}

fn report(level: Level) -> Text {
  var by_order = Map<Text, List<Route>>()
  for route in shortest_routes(level.start(), 7, 120) {
    order = route.aims.map(aim => level.plan.penguins[aim.penguin].member.title).join(", ")
    by_order.get_or_insert("{order} in {route.game.turns()}", []).push(route)
  }

  var text = "{level.title}\n"
  for order, routes in by_order {
    aims =
      routes[routes.size / 2].aims.map(aim => "aim({aim.penguin}, {aim.heading}, {aim.strength})")
    text.add("  {order} ({routes.size} found): [{aims.join(", ")}]\n")
  }

  text
}
