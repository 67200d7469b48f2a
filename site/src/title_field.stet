// The field that a title is typed in, for the editor and for Rename.
import browser
import ./levels/title { Typed, after_typing }

pub view TitleField(title: Str, starts_selected: Bool = false, on.retitle: Typed, ...input) {
  // As a plain Text, it lets the handler hear a title that's too long, and turn it down.
  live shown: Text = title

  <input
    autocomplete="off"
    value={@shown}
    on.input={on.retitle(after_typing(title, value))}
    on.mount={if starts_selected { await select_all(element) }}
    ...
  />
}

fn select_all(field: HTMLInputElement) {
  // A field that's passed its caller's attributes is still empty when it's mounted.
  await next_draw()
  field.select()
}
