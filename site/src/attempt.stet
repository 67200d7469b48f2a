// One try at a level, in whole turns. This is what Undo and a reload go back to.
import extra/undo
import ./course { Course }
import ./rules/aim { Aim }
import ./rules/forecast { forecast, played, refusal_is_final }
import ./rules/game { Game }

pub type Attempt {
  pub readonly course: Course,
  pub readonly start: Game,
  pub readonly launches: List<Aim> = [],
  pub readonly ending: Game,
}
  // The game is exactly the one that these launches lead to, with none of their turns cut short.
  claim identical(@start, @course.plan().start())
  claim identical(played(@start, @launches), some(@ending))
  claim @ending.is_at_rest

pub fn Attempt.new(course: Course) -> Attempt {
  start = course.plan().start()
  Attempt { course, start, ending: start }
}

// Returns false, and does nothing, if the game is won or has no such penguin.
pub fn Attempt.launch(edit self, aim: Aim) -> Bool {
  claim result == (not old @ending.is_gathered() and 0 <= aim.penguin < old @ending.penguins.size)
  claim identical(@course, old @course) and identical(@start, old @start)
  claim if result { @launches == old @launches + [aim] } else { identical(self, old self) }

  if not (0 <= aim.penguin < @ending.penguins.size) { return false }
  outlook = forecast(copy @ending, aim) else return false
  @ending = outlook.after
  @launches.push(aim)
  true
}

// An attempt, and the steps back from it.
pub data Replay { attempt: Attempt, history: undo.History<Attempt> }

// This is none if the level would refuse one of the launches.
pub fn replay(course: Course, launches: [Aim]) -> Replay? {
  claim match result {
    some(Replay { attempt, .. }) =>
      identical(attempt.course, course) and attempt.launches == launches
    none => played(course.plan().start(), launches) is none
  }

  var attempt = Attempt(course), history = undo.History<Attempt>.new()
  for at, aim in launches {
    invariant identical(attempt.course, course) and attempt.launches == launches[..at]

    history.record(attempt)
    if not attempt.launch(aim) {
      proof refusal_is_final(attempt.start, launches, at + 1)
      return none
    }
  }

  Replay { attempt, history }
}
