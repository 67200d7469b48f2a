// The referee watches games on layouts that are far more crowded than the twelve.
import random
import ../rules/forecast { forecast }
import ./chart { chart_for, standing_point }
import ./level { aim }
import ./plan { Plan }
import ./random_plans { crowded_plan }
import ./referee { play_fair_turn }

fn play_on_crowded_layout(seed: Int) {
  var rng = random.new(seed)
  var game = crowded_plan(edit rng).start()
  for _ in 0..12 {
    launch = aim(rng.below(game.penguins.size), rng.below(360), 1 + rng.below(10))
    if not play_fair_turn(edit game, launch) { break }
  }
}

test "on crowded layouts, every launch keeps the rules" {
  set_time_limit(120s)
  play_on_crowded_layout(each(0..100))
}

test "floes that a game presses together aren't left wedged into each other" {
  set_time_limit(120s)
  play_on_crowded_layout(each(320, 1270, 3088, 3090, 4139, 5738))
}

test "a slide that stops inside the ridge of a floe that has drifted under it ends in a swim" {
  set_time_limit(120s)
  var rng = random.new(24064)
  var game = Plan { ..crowded_plan(edit rng), has_current: true }.start()
  while game.launches < 68 {
    (penguin, heading) = (rng.below(game.penguins.size), rng.below(360))
    launch = aim(penguin, heading, if rng.chance(0.5) { 10 } else { 1 + rng.below(10) })
    after = (forecast(game, launch) else panic("it isn't won")).after
    if not after.is_gathered() { game = copy after }
  }

  expect game.turns() == 91 and game.penguins[4].member == :dot
  expect play_fair_turn(edit game, aim(4, 334, 10))
  expect game.turns() == 93 and chart_for(game, 4).room_at(standing_point(game, 4)) >= 0.0
}
