// Plays sessions of random steps on the page, beside a plain model of what the player should have.
import json
import random
import test_tabs { BrowserTab }
import ./helpers { is_mabel_at, lagoon, launch, open_game, pick_level, settle, text, turns }
import ./levels/level { aim }
import ./levels/levels { levels }
import ./rules/game { Game }
import ./rules/score { Bests }
import ./words { describe_lagoon }

with test_tabs

// A launch waits for the last turn to end. Any other step cuts into it.
type Step = good_launch | wet_launch | wait | restart | undo | pick_open | pick_other | reload

// While a turn plays out, `game` is how it will end.
data Model {
  level: Int = 0,
  game: Game,
  is_moving: Bool = false,
  earlier: List<Game> = [],
  bests: Map<Text, Int> = Map(),
}

fn Model.open(edit self, level: Int) {
  self = Model { level, game: levels[level].start(), bests: @bests }
}

fn Model.start_over(edit self) {
  if @game.turns() > 0 { @earlier.push(@game) }
  @game = levels[@level].start()
  @is_moving = false
}

fn Model.finish_turn(edit self) {
  @is_moving = false
  if not @game.is_gathered() { return }
  title = levels[@level].title
  @bests[title] = min(@game.turns(), @bests.get(title) else @game.turns())
}

fn Model.reload(edit self) {
  @finish_turn()
  if @game.is_gathered() {
    @open(levels.find_where(level => not @bests.has(level.title)) else 0)
  } else {
    // Undo reaches back only as far as the last starting over.
    @earlier.remove_range(0, @earlier.size - @game.launches)
  }
}

fn take_step(tab: BrowserTab, edit model: Model, step: Step) {
  if model.is_moving and step is :good_launch | :wet_launch | :wait {
    settle()
    model.finish_turn()
  }

  match step {
    :good_launch | :wet_launch => if not model.game.is_gathered() {
      route = levels[model.level].route
      next = if step == :good_launch {
        route[model.game.launches % route.size]
      } else {
        aim(0, 0, 5)
      }

      model.earlier.push(model.game)
      launch(tab, edit model.game, next)
      model.is_moving = true
    }
    :wait => {}
    :restart => {
      tab.press("r")
      model.start_over()
    }
    :undo => {
      tab.press("z")
      if model.earlier.pop() is some(game) {
        model.game = game
        model.finish_turn()
      }
    }
    :pick_open => {
      pick_level(tab, model.level + 1)
      if model.game.is_gathered() and not model.is_moving { model.start_over() }
    }
    :pick_other => {
      model.open(if model.level == 0 { 1 } else { 0 })
      pick_level(tab, model.level + 1)
    }
    :reload => {
      tab.reload()
      model.reload()
    }
  }
}

fn expect_same(tab: BrowserTab, model: Model) {
  expect text(tab, "#level") == "{model.level + 1}. {levels[model.level].title}"
  expect tab.is_disabled("Undo") == model.earlier.is_empty()
  expect json.decode<Bests>(tab.stored(:local, "bests") else "\{}").turns == model.bests
  if model.is_moving { return }
  expect turns(tab) == model.game.turns() and tab.name_of(lagoon) == describe_lagoon(model.game)
  expect tab.is_visible("All together!") == model.game.is_gathered()

  // Once the family is gathered she hops, and her scarf could be anywhere.
  index = model.game.penguins.find_where(it => it.member == :mabel) else panic("no Mabel")
  mabel = model.game.point_of(index)
  expect model.game.is_gathered() or is_mabel_at(tab, mabel.x, mabel.y)
}

test "whatever the player does, the page has the game and the best results that it should" {
  set_time_limit(120s)
  var rng = random.new(each(0..10))
  tab = open_game()
  var model = Model { game: levels[0].start() }

  // Launches and Undo come up more often, so that there's something to lose.
  steps = Step.all[..] + [Step.good_launch, :good_launch, :undo]
  for _ in 0..30 {
    take_step(tab, edit model, steps[rng.below(steps.size)])
    expect_same(tab, model)
  }
}
