// The earlier drafts that Undo can go back to. A burst of typing is one step.
import extra/undo
import ../levels/draft { Draft }

pub type Steps { history: undo.History<Draft>, is_typing: Bool = false }

pub fn Steps.new() -> Steps { Steps { history: undo.History<Draft>.new() } }

pub fn Steps.can_undo(self) -> Bool { @history.can_undo() }

pub fn Steps.record_edit(edit self, before: Draft) {
  @history.record(before)
  @end_typing()
}

pub fn Steps.record_typing(edit self, before: Draft) {
  if not @is_typing { @history.record(before) }
  @is_typing = true
}

pub fn Steps.end_typing(edit self) { @is_typing = false }

// Returns the draft to go back to, if there is one.
pub fn Steps.take_back(edit self, take draft: Draft) -> Draft? {
  @end_typing()
  if @history.undo(edit draft) { draft } else { none }
}
