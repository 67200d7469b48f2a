import random
import random { Rng }
import ./level { penguin }
import ./levels { levels }

const first_slide = levels[0].plan
const chicks_first = levels[2].plan

test "a floe takes its penguins onto another and off again, and none of the other's" {
  overlapping = edited(first_slide, :move(:floe(0), 360, -20))
  expect overlapping.place_of(:penguin(0)) == (800, 350)
  expect overlapping.penguins == first_slide.penguins
  expect edited(overlapping, :move(:floe(0), -360, 20)) == first_slide
}

test "a penguin belongs to the floe that it's put on, and in the water to none" {
  expect edited(first_slide, :move(:penguin(0), 310, -50)).penguins[0] == penguin(:mabel, 1, 0, 0)

  wet = edited(first_slide, :move(:penguin(0), 0, -270))
  expect troubles(wet) == [:off_ice(0)]
  expect edited(wet, :move(:floe(0), -50, 0)).place_of(:penguin(0)) == (440, 100)
  expect edited(wet, :move(:floe(0), 0, -220)).penguins[0] == penguin(:mabel, 0, 50, -50)
}

test "a floe that shrinks can leave a penguin off the ice, and take it back as it grows" {
  near_rim = edited(first_slide, :move(:penguin(0), 70, 0))
  shrunk = edited(near_rim, :resize(0, -60, 0))
  expect troubles(shrunk) == [:off_ice(0)] and shrunk.place_of(:penguin(0)) == (510, 370)
  expect edited(shrunk, :resize(0, 60, 0)) == near_rim
}

test "a floe goes with its penguins, and the others stay where they stood" {
  slow_boat = levels[7].plan
  after = edited(slow_boat, :remove(:floe(1)))
  expect after.penguins.map(stand => stand.member) == [:mabel, :pip, :bruno, :dot]
  expect after.plates.size == 4 and after.place_of(:penguin(3)) == (950, 140)
}

test "the editor stops at each limit" {
  for piece in first_slide.pieces() { expect not allows(first_slide, :remove(piece)) }
  for member in Member.all { expect not allows(chicks_first, :add(:penguin(member))) }
  expect not allows(chicks_first, :resize(1, 10, 0)) and not allows(chicks_first, :resize(1, 0, 10))
  expect allows(first_slide, :resize(0, 90, 0)) and not allows(first_slide, :resize(0, 100, 0))

  // With a third floe there's one to spare, but not a penguin.
  var plan = edited(first_slide, :add(:floe))
  expect allows(plan, :remove(:floe(2))) and not allows(plan, :remove(:floe(0)))
  for _ in 0..9 { plan = edited(edited(plan, :add(:floe)), :add(:rock)) }
  expect plan.plates.size == 8 and plan.rocks.size == 4
  expect edited(plan, :move(:rock(0), -9999, 9999)).place_of(:rock(0)) == (0, 680)
}

test "new pieces go where they cause no trouble, and no rock hides another" {
  var plan = first_slide
  additions: List<Addition> = [:rock, :floe, :rock, :penguin(:bruno), :floe, :penguin(:dot), :rock]
  for addition in additions { plan = edited(plan, :add(addition)) }
  expect troubles(plan) == [] and plan.pieces().size == 11
  expect Set.of(plan.rocks).size == 3
}

test "switching a ridge twice gives the same layout" {
  side = each(Compass.all)
  once = edited(first_slide, :switch_ridge(1, side))
  expect once.lagoon().floes[1].ridges.size == (if side is :ne | :e | :se { 2 } else { 4 })
  expect edited(once, :switch_ridge(1, side)) == first_slide
}

fn random_edit(edit rng: Rng, plan: Plan) -> Edit {
  pieces = plan.pieces()
  (piece, floe) = (pieces[rng.below(pieces.size)], rng.below(plan.plates.size))
  match rng.below(8) {
    0 => :add(if rng.chance(0.5) { :floe } else { :rock })
    1 => :add(:penguin(Member.all[rng.below(5)]))
    2 => :remove(piece)
    3 | 4 => :resize(floe, rng.between(-80, 80), rng.between(-80, 80))
    5 => :switch_ridge(floe, Compass.all[rng.below(8)])
    else => :move(piece, rng.between(-400, 400), rng.between(-400, 400))
  }
}

test "after any edits, a penguin is off the ice only over water, and only moves if it's meant to" {
  set_time_limit(120s)
  var rng = random.new(each(0..24))
  var plan = levels[rng.below(levels.size)].plan
  for _ in 0..60 {
    change = random_edit(edit rng, plan)
    after = edited(plan, change)
    for i, stand in after.penguins {
      point = after.point_of(:penguin(i))
      expect troubles(after).has(:off_ice(i)) == (after.lagoon().floe_at(point) is none)
      was = plan.penguins.find_where(it => it.member == stand.member) else continue
      shift = if change is :move(piece, _, _)
          and (piece == :penguin(was) or (piece is :floe(j) and plan.penguins[was].floe == j)) {
        after.point_of(piece) - plan.point_of(piece)
      } else {
        at(0, 0)
      }

      expect point == plan.point_of(:penguin(was)) + shift
    }

    plan = after
  }
}
