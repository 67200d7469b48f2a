import random
import ./chart { Plate, chart_for, gap_to_slush, standing_point }
import ./level { penguin, plate, rock }
import ./levels { levels }
import ./random_plans { any_plan }

const first_slide = levels[0].plan

test "each of the twelve is sound" { expect troubles(levels[each(0..levels.size)].plan) == [] }

test "a floe may not be on another, even if it's wholly inside or exactly the same" {
  other = each(plate(520, 370, 270, 240), plate(750, 320, 160, 160), plate(750, 320, 340, 320))
  plan = Plan { ..first_slide, plates: [first_slide.plates[1], plate(150, 150, 200, 200), other] }
  expect troubles(Plan { ..plan, penguins: [penguin(:mabel, 0, 0, 0), penguin(:pip, 1, 0, 0)] })
    == [:floe_on_floe(0, 2)]
}

test "a rock may be on a rock or the slush, but not on a floe's rim or in its middle" {
  rocks = [rock(0, 0, 40), rock(10, 10, 40), rock(230, 370, 40), rock(750, 320, 40)]
  expect troubles(Plan { ..first_slide, rocks }) == [:floe_on_rock(0, 2), :floe_on_rock(1, 3)]
}

test "a floe may not reach any shore" {
  (x, y) = each((100, 370), (1100, 370), (390, 90), (390, 590))
  plates = [plate(x, y, 270, 240), first_slide.plates[1]]
  expect troubles(Plan { ..first_slide, plates }) == [:floe_on_slush(0)]
}

test "a penguin needs ice, and room, and someone who's on another floe" {
  (otto, expected) = each(
    (penguin(:otto, 1, -14, 80), List<Trouble>()[..]),
    (penguin(:otto, 1, -13, 80), [Trouble.penguin_on_penguin(1, 2)][..]),
    (penguin(:otto, 1, 135, 0), [Trouble.penguin_on_ridge(2)][..]),
    (penguin(:otto, 0, 0, 130), [Trouble.off_ice(2)][..]),
    (penguin(:otto, 0, 360, 0), [Trouble.off_ice(2)][..]),
  )
  expect troubles(Plan { ..first_slide, penguins: first_slide.penguins + [otto] }) == expected

  together = [penguin(:mabel, 1, 0, 0), penguin(:pip, 1, 20, 80)]
  expect troubles(Plan { ..first_slide, penguins: together }) == [:already_together]
}

// Walks round one rim, and says how far it gets inside the other.
fn deepest_inside(floe: Plate, other: Plate) -> F64 {
  points =
    floe.rim.flat_map(side => List.filled_by(200, i => side.from.mix(side.to, F64(i) / 200.0)))
  points.map(point => -other.gap_to(point)).max() else panic("a floe has a rim")
}

// A case that's too close to call may go either way.
fn expect_named(found: [Trouble], trouble: Trouble, overlap: F64, too_close: F64 = 1e-6) {
  expect overlap.abs() < too_close or found.has(trouble) == (overlap > 0.0)
}

test "the troubles of any layout are the ones that the referee's chart shows" (seed: u32) {
  set_time_limit(120s)
  var rng = random.new(seed)
  plan = any_plan(edit rng)
  (found, game) = (troubles(plan), plan.start())
  chart = chart_for(game, 0)
  for i, floe in chart.plates {
    for j, other in chart.plates[..i] {
      overlap = max(deepest_inside(floe, other), deepest_inside(other, floe))
      expect_named(found, :floe_on_floe(j, i), overlap, too_close: 1.0)
    }

    for j, rock in chart.rocks {
      expect_named(found, :floe_on_rock(i, j), rock.radius - floe.gap_to(rock.center))
    }

    beyond = floe.rim.map(side => -gap_to_slush(side.from)).max() else panic("a floe has a rim")
    expect_named(found, :floe_on_slush(i), beyond)
  }

  for i, penguin in game.penguins {
    point = standing_point(game, i)
    expect_named(found, :off_ice(i), chart.plates[penguin.perch.floe].gap_to(point))
    gaps = chart.plates.flat_map(floe => floe.ridges).map(ridge => ridge.gap_to(point))
    expect_named(found, :penguin_on_ridge(i), 25.0 - (gaps.min() else 99.0))
    for j in 0..i {
      gap = (standing_point(game, j) - point).length()
      expect_named(found, :penguin_on_penguin(j, i), 34.0 - gap)
    }
  }

  expect found.has(:already_together) == game.is_gathered()
}
