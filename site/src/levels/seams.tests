// Where two floes meet, a penguin on one may lean into the ridges and penguins of the other. Random
// games seldom get there, so these begin there.
import random
import random { Rng }
import ../rules/family { Member, Penguin, Perch }
import ../rules/floe { Floe }
import ../rules/game { Game }
import ../rules/geometry { distance }
import ./chart { chart_for, standing_point }
import ./level { aim }
import ./random_plans { crowded_plan }
import ./referee { play_fair_turn }

fn perch_near_rim(edit rng: Rng, floes: [Floe]) -> Perch {
  floe = rng.below(floes.size)
  side = floes[floe].outline.sides[rng.below(8)]
  Perch { floe, spot: side.segment.point_at(rng.float()) * (1.0 - 0.3 * rng.float() * rng.float()) }
}

// The first two are all but on one spot, on different floes, and the others crowd round them.
fn huddle_at_seam(edit rng: Rng) -> Game {
  loop {
    lagoon = crowded_plan(edit rng).lagoon()
    var family = List<Penguin>()
    for _ in 0..20_000 {
      perch = perch_near_rim(edit rng, lagoon.floes)
      if family.first() is some(first) {
        gap = distance(first.perch.point(lagoon.floes), perch.point(lagoon.floes))
        if gap > (if family.size == 1 { 12.0 } else { 60.0 }) { continue }
      } else if not is_at_seam(lagoon.floes, perch) {
        continue
      }

      family.push(Penguin { member: Member.all[family.size], perch })
      game = Game(lagoon, family)
      if room_on_own_floe(game, family.size - 1) < 0.0 { _ = family.pop() }
      if family.size == 4 { return game }
    }
  }
}

fn is_at_seam(floes: [Floe], perch: Perch) -> Bool {
  beyond = floes[perch.floe].point_of(perch.spot * 1.05)
  floes.count(floe => floe.covers(beyond) or floe.covers(perch.point(floes))) > 1
}

fn room_on_own_floe(game: Game, penguin: Int) -> F64 {
  plate = chart_for(game, penguin).plates[game.penguins[penguin].perch.floe]
  plate.room_at(standing_point(game, penguin))
}

test "from a huddle at a seam, every launch keeps the rules" {
  set_time_limit(120s)
  var rng = random.new(each(0..100))
  start = huddle_at_seam(edit rng)
  for _ in 0..30 {
    var game = copy start
    expect play_fair_turn(edit game, aim(rng.below(2), rng.below(360), 1 + rng.below(10)))
  }
}
