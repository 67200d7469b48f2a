// The game that's being played, and what the player can do to it.
import extra/undo
import widgets/dialog
import ./attempt { Attempt }
import ./course { Course }
import ./feedback
import ./kept
import ./levels/plan { Plan }
import ./progress
import ./rules/aim { Aim, Heading, Strength }
import ./rules/floe { tick_seconds }
import ./rules/forecast { forecast }

var attempt = first_attempt()
var history = undo.History<Attempt>.new()
pub live can_undo = @history.can_undo()

pub live ending = @attempt.ending
pub live course = @attempt.course

// What's on the screen. During a turn, it's still on its way to the attempt's ending.
pub var game = @attempt.ending
tested claim if @game.is_at_rest { @game == @attempt.ending }

pub var chosen = 0
pub var aim: Aim? = none
pub live outlook = if @aim is some(aim) { forecast(@game, aim) } else { none }

pub live is_won = @game.is_gathered()

// The game in progress, while a draft is being tried in its place.
data SetAside { attempt: Attempt, history: undo.History<Attempt>, chosen: Int, aim: Aim? }

var set_aside: SetAside? = none
pub live is_trial = @course is :trial(_, _)

// Time that has passed, but doesn't yet make up a whole tick.
var spare_seconds = 0.0

fn first_attempt() -> Attempt { Attempt(progress.first_level_left()) }

task resume {
  replay = kept.load() else return
  if replay.attempt.ending.is_gathered() {
    // The page may have gone before the winning turn was over.
    progress.record_win(replay.attempt)
    @attempt = first_attempt()
  } else {
    @attempt = replay.attempt
    @history = replay.history
  }

  @game = @attempt.ending
}

pub fn open_level(course: Course) {
  if course != @course {
    @history.clear()
    begin(course)
  } else if @is_won {
    restart()
  }
}

pub fn begin_trial(title: Str, plan: Plan) {
  @set_aside = SetAside { attempt: @attempt, history: @history, chosen: @chosen, aim: @aim }
  open_level(:trial(title, plan))
}

pub fn end_trial() {
  before = @set_aside.take() else return
  (@attempt, @history, @chosen, @aim) = (before.attempt, before.history, before.chosen, before.aim)
  @game = @attempt.ending
  feedback.clear()
}

pub fn restart() {
  if not @attempt.launches.is_empty() { @history.record(@attempt) }
  begin(@course)
}

fn begin(course: Course) {
  @attempt = Attempt(course)
  show_attempt()
  choose(0)
}

fn show_attempt() {
  finish_turn()
  kept.save(@attempt)
}

// Puts the attempt on the screen with its last turn played out, so a win in that turn counts.
pub fn finish_turn() {
  @game = @attempt.ending
  if @game.is_gathered() { @aim = none }
  feedback.clear()
  count_win()
}

fn count_win() {
  if @attempt.ending.is_gathered() { progress.record_win(@attempt) }
}

pub fn choose(penguin: Int) {
  @chosen = penguin
  @aim = none
}

pub fn take_aim(heading: Heading, strength: Strength) {
  if not @game.is_gathered() { @aim = Aim { penguin: @chosen, heading, strength } }
}

pub fn drop_aim() { @aim = none }

pub fn launch() {
  aimed = @aim else return
  if not @game.launch(aimed) { return }
  @history.record(@attempt)
  if not @attempt.launch(aimed) { panic("a game at rest is its attempt's ending") }
  kept.save(@attempt)
  @aim = none
  feedback.after_launch(@game)
}

// This also works in the middle of a slide.
pub fn take_back() {
  mover = @game.mover
  if not @history.undo(edit @attempt) { return }
  show_attempt()
  choose(mover)
}

// Aims the next launch of the level's route, and leaves the player to make it. A win stops this,
// which dismisses its question.
pub action hint() {
  skip if running

  if @game.is_gathered() { return }
  if not @course.hints().starts_with(@attempt.launches) {
    detail = "Hints follow one route from the start, and your launches have taken another."
    if not await dialog.confirm("Start over for a hint?", detail: detail, accept: "Start over") {
      return
    }

    restart()
  }

  // While the route's last launch plays out, there's none left to aim.
  next = @course.hints().get(@attempt.launches.size) else return
  @chosen = next.penguin
  @aim = next
}

pub fn advance(seconds: F64) {
  feedback.age(seconds)
  if @game.is_at_rest { return }
  @spare_seconds += seconds
  while @spare_seconds >= tick_seconds {
    @spare_seconds -= tick_seconds
    event = @game.tick()
    feedback.after_tick(@game, event)
    if event is not none and @game.is_gathered() {
      @aim = none
      hint.stop()
      count_win()
    }
  }
}
