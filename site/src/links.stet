// A link holds a level after its #, which a browser doesn't send to the server.
import browser
import router
import widgets/toasts
import ./editor/editor
import ./levels/code { code_of, design_in }
import ./levels/made { Design, Made }
import ./my_levels
import ./play

const prefix = "level="

pub fn whole_link(design: Design) -> Text { "{window.origin}/#{prefix}{code_of(design)}" }

// Returns whether the address held a level, which is then open.
pub fn follow() -> Bool {
  fragment = router.fragment()
  if fragment.is_empty() { return false }

  // Otherwise every reload would come back to this level.
  router.replace("/")
  made = level_in(fragment) else {
    toasts.show("That link isn't a level that can be played.", kind: :error, duration: 15s)
    return false
  }

  editor.leave()
  play.open_level(:made(my_levels.add(made)))
  true
}

fn level_in(fragment: Str) -> Made? {
  Made.checked(try design_in(try fragment.strip_prefix(prefix)))
}
