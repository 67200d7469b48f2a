// The game that's being played, and what the player can do to it.
import extra/undo
import widgets/dialog
import ./feedback
import ./levels/levels { levels }
import ./progress
import ./rules/aim { Aim, Heading, Strength }
import ./rules/floe { tick_seconds }
import ./rules/forecast { forecast }
import ./rules/game { Game }

pub var level_index = progress.first_level_left() else 0
pub live level = levels[@level_index]

pub var game = @level.start()
var history = undo.History<Game>.new()
pub live can_undo = @history.can_undo()

// The launches that led to this game.
var launches: List<Aim> = []

pub var chosen = 0
pub var aim: Aim? = none
pub live outlook = if @aim is some(aim) { forecast(@game, aim) } else { none }

pub live is_won = @game.is_gathered()

// Time that has passed, but doesn't yet make up a whole tick.
var spare_seconds = 0.0

pub fn open_level(index: Int) {
  @level_index = index
  @game = levels[index].start()
  @history.clear()
  @launches.clear()
  feedback.clear()
  choose(0)
}

pub fn restart() { open_level(@level_index) }

pub fn choose(penguin: Int) {
  @chosen = penguin
  @aim = none
}

pub fn take_aim(heading: Heading, strength: Strength) {
  if not @game.is_gathered() { @aim = Aim { penguin: @chosen, heading, strength } }
}

pub fn drop_aim() { @aim = none }

pub fn launch() {
  aimed = @aim else return
  before = copy @game
  if not @game.launch(aimed) { return }
  @history.record(before)
  @launches.push(aimed)
  @aim = none
  feedback.after_launch(@game)
}

// This also works in the middle of a slide.
pub fn take_back() {
  mover = @game.mover
  if not @history.undo(edit @game) { return }
  _ = @launches.pop()
  feedback.clear()
  choose(mover)
}

// Aims the next launch of the level's route, and leaves the player to make it.
pub action hint() {
  skip if running

  if @game.is_gathered() { return }
  if not @level.route.starts_with(@launches) {
    detail = "Hints follow one route from the start, and your launches have taken another."
    if not await dialog.confirm("Start over for a hint?", detail: detail, accept: "Start over") {
      return
    }

    restart()
  }

  // While the route's last launch plays out, there's none left to aim.
  next = @level.route.get(@launches.size) else return
  @chosen = next.penguin
  @aim = next
}

pub fn advance(seconds: F64) {
  feedback.age(seconds)
  if @game.is_at_rest { return }
  @spare_seconds += seconds
  while @spare_seconds >= tick_seconds {
    @spare_seconds -= tick_seconds
    event = @game.tick()
    feedback.after_tick(@game, event)
    if event is not none and @game.is_gathered() {
      @aim = none
      progress.record_win(@level, @game)
    }
  }
}
