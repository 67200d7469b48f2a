// The draft, and what the player can do to it.
import storage
import ../levels/draft { Draft }
import ../levels/edits { Addition, Edit, allows, edited, piece_for }
import ../levels/levels { levels }
import ../levels/plan { Piece, Plan }
import ../levels/title { Typed, is_blank }
import ../levels/trouble
import ../my_levels
import ../play
import ../rules/aim { Aim }
import ./steps { Steps }

pub const size_step = 10

// There's one draft, whichever tab it's edited in. Nobody sees the default.
live stored = storage.slot(
  "draft",
  Draft("", levels[0].plan),
  shows_notice: false,
  on.outside_change: start_afresh(),
)

pub live draft = @stored.value
pub live has_draft = @stored.found is not none
pub live is_unkept = @stored.has_failed

pub live par = @draft.par()
pub live can_save = @par is not none and not is_blank(@draft.title)

// This is false during a trial, which has the game's own screen.
pub var is_open = false

var steps = Steps()
pub live can_undo = @steps.can_undo()

// Undo or Remove may take away the piece that was chosen.
var choice = Piece.floe(0)
pub live chosen = if @draft.plan.pieces().has(@choice) { @choice } else { Piece.floe(0) }

// The move that a drag would make if it ended now. It's of the chosen piece on this layout, so it's
// canceled by whatever could change either, and by closing the editor.
var pull: Edit? = none

// What's on the screen.
pub live plan = if @pull is some(move) { edited(@draft.plan, move) } else { @draft.plan }
pub live lagoon = @plan.lagoon()
pub live troubles = trouble.troubles(@plan)

// This changes the draft that's on the screen. The slot's own `change` would change the one that
// was last saved, which may be another.
fn change_draft(change: fn(edit Draft)) {
  var next = copy @draft
  change(edit next)
  @stored.set(next)
}

fn start_afresh() {
  @steps = Steps()
  cancel_pull()
}

// Replaces the draft with a copy of the open level's start.
pub fn copy_open_level() {
  @stored.set(Draft(play.course.title(), play.course.plan()))
  start_afresh()
  @choice = :floe(0)
  open()
}

pub fn open() {
  play.end_trial()
  play.finish_turn()
  @is_open = true
  Window.focus("lagoon")
}

pub fn leave() {
  play.end_trial()
  close()
}

fn close() {
  @is_open = false
  cancel_pull()
  Window.focus("lagoon")
}

pub fn try_it() {
  if not trouble.troubles(@draft.plan).is_empty() { return }
  play.begin_trial(@draft.title, @draft.plan)
  close()
}

pub fn record_win(tried: Plan, launches: [Aim]) {
  // Another tab may have changed the draft meanwhile.
  if tried == @draft.plan { change_draft(it => it.record_win(launches)) }
}

// Returns the level's place in My levels, or none if the draft isn't ready.
pub fn save() -> Int? {
  added = my_levels.add(try @draft.made())
  leave()
  my_levels.entries.find(added.entry)
}

pub fn has_unsaved_draft() -> Bool {
  if @stored.found is none { return false }
  made = @draft.made() else return true
  my_levels.has_failed or not my_levels.lists(made.design)
}

pub fn choose(piece: Piece) {
  @choice = piece
  cancel_pull()
}

pub fn can(change: Edit) -> Bool { allows(@draft.plan, change) }

pub fn make(change: Edit) {
  cancel_pull()
  layout = edited(@draft.plan, change)
  if layout == @draft.plan { return }
  @steps.record_edit(@draft)
  change_draft(it => it.rearrange(layout))
}

pub fn add(addition: Addition) {
  if not can(:add(addition)) { return }
  @choice = piece_for(@draft.plan, addition)
  make(:add(addition))
}

pub fn pull_to(east: Int, south: Int) { @pull = :move(@chosen, east, south) }

pub fn let_go() {
  if @pull is some(move) { make(move) }
}

pub fn cancel_pull() { @pull = none }

pub fn retitle(title: Typed) {
  if title == @draft.title { return }
  @steps.record_typing(@draft)
  change_draft(it => it.retitle(title))
}

pub fn stop_typing() { @steps.end_typing() }

pub fn take_back() {
  cancel_pull()
  earlier = @steps.take_back(@draft) else return
  change_draft(it => it.go_back_to(earlier))
}
