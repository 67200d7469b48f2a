import /site/src/levels/levels { levels }

test "the solver finds that the first level takes one turn" {
  expect shortest_routes(levels[0].start(), 0, 1).is_empty()
  routes = shortest_routes(levels[0].start(), 3, 1)
  expect not routes.is_empty()
  expect routes.all(route => route.game.turns() == 1 and route.game.is_gathered())
}

test "the solver finds a narrow opening that lies beside a wide stretch of water" {
  expect not shortest_routes(levels[1].start(), 2, 1).is_empty()
}
