// The level that's being made.
import json { Json }
import ../rules/aim { Aim }
import ./made { Design, Made, par_of }
import ./plan { Plan }
import ./title { Title, Typed }

// `win` has the launches of the best win on this very layout, or none at all.
pub type Draft {
  pub readonly title: Typed,
  pub readonly plan: Plan,
  pub readonly win: List<Aim> = [],
}

pub Draft is Json

pub fn Draft.new(title: Typed, plan: Plan) -> Draft { Draft { title, plan } }

// It's worked out afresh, since the win may have been kept by another version of the game.
pub fn Draft.par(self) -> Int? { par_of(@plan, @win) }

// This is none until the draft can be saved.
pub fn Draft.made(self) -> Made? {
  claim if result is some(Made { design }) {
    design.title == @title and design.plan == @plan and design.hints == @win
  }

  Made.checked(Design { title: try Title.of(@title), plan: @plan, par: try @par(), hints: @win })
}

pub fn Draft.retitle(edit self, title: Typed) {
  claim @title == title and @plan == old @plan and @win == old @win

  @title = title
}

pub fn Draft.rearrange(edit self, plan: Plan) {
  claim @plan == plan and @title == old @title
  claim if plan == old @plan { @win == old @win } else { @win.is_empty() }

  if plan != @plan { @win = [] }
  @plan = plan
}

// The fewest turns are kept, and on a tie the first win stays.
pub fn Draft.record_win(edit self, launches: [Aim]) {
  spec is_better = par_of(old @plan, launches) is some(turns) and turns < (old @par() else 21)
  claim @win == (if is_better { launches } else { old @win[..] })
  claim @plan == old @plan and @title == old @title

  turns = par_of(@plan, launches) else return
  if @par() is some(par) and par <= turns { return }
  @win = launches
}

// Undoing an edit brings its win back. Undoing a title loses none that came since.
pub fn Draft.go_back_to(edit self, earlier: Draft) {
  claim @title == earlier.title and @plan == earlier.plan
  claim @win == (if earlier.plan == old @plan { old @win } else { earlier.win })

  if earlier.plan == @plan { @title = earlier.title } else { self = earlier }
}
