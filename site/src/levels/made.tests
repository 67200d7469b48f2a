import ./level { aim, plate }
import ./levels { levels }
import ./samples { boat, overlapping, ridgeless, twin }

test "a copy of each of the twelve is won by its route, in its par" {
  level = levels[each(0..levels.size)]
  expect par_of(level.plan, level.route) == level.par
}

test "a level is taken only if it's sound, and its hints win in exactly its par" {
  for design in [twin, ridgeless, boat] { expect Made.checked(design)?.design == design }
  refused = [
    overlapping,
    Design { ..ridgeless, par: 1 },
    Design { ..twin, par: 2 },
    Design { ..twin, par: 0, hints: [] },
    Design { ..twin, hints: [aim(2, 78, 9)] },
    Design { ..twin, hints: [aim(-1, 78, 9)] },
    Design { ..twin, hints: twin.hints + twin.hints },
    Design { ..boat, par: 4, hints: boat.hints[..4] },
  ]
  for design in refused { expect Made.checked(design) is none }
}

test "a win in 20 turns sets a par, and one in 21 doesn't" {
  // Pip slides into her ridge, and then stays against it.
  waste = List.filled(19, aim(1, 80, 1))
  plan = Plan {
    ..twin.plan,
    plates: [plate(700, 340, 270, 240), plate(1030, 320, 340, 320, [:ne, :e, :se])],
  }

  expect par_of(plan, waste + twin.hints) == 20
  expect turns_to_win(plan.start(), waste + [waste[0]] + twin.hints) == 21
  expect par_of(plan, waste + [waste[0]] + twin.hints) is none

  // This is 20 launches, of which the last is a swim.
  expect turns_to_win(plan.start(), waste + [aim(0, 90, 1)]) == 21
  expect par_of(plan, waste + [aim(0, 90, 1)]) is none
}
