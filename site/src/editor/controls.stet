// The editor's bars, which take the place of the game's.
import icons { Icon }
import widgets/menus
import ../bars { Tool }
import ../levels/edits { Addition }
import ../levels/made { highest_par }
import ../levels/title { is_blank }
import ../rules/family { Member }
import ../title_field { TitleField }
import ./editor
import ./piece_controls { PieceControls }
import ./wording { describe_troubles }

live message = describe_troubles(editor.plan, editor.troubles, editor.chosen) else advice()

fn advice() -> Text {
  if editor.is_unkept {
    return "This browser can't keep the draft, so a reload will lose it."
  }

  if is_blank(editor.draft.title) { return "It needs a title before it can be saved." }
  match editor.par {
    some(par) =>
      "You've won it in {par.with_noun("turn")}. Save it with that par, or try for fewer."
    none => "Drag things into place. To save it, try it and win in {highest_par} turns or fewer."
  }
}

// The browser's own undo and redo go to the field that was last typed in, even behind a dialog.
fn refuse_stray_undo(event: TextEvent) {
  is_undo = event.input_type is "historyUndo" | "historyRedo"
  if is_undo and Window.find("#title:focus", "").is_empty() { event.prevent_default() }
}

pub view EditorBars(on.help, on.save: Int) {
  <header class="top-bar">
    <h1 class="sr-only">"Make a level"</h1>
    <TitleField
      class="glass"
      id="title"
      aria-label="Title"
      placeholder="Title"
      title={editor.draft.title}
      on.beforeinput={refuse_stray_undo(event)}
      on.retitle={editor.retitle(value)}
      on.blur={editor.stop_typing()}
    />
    <div class="glass steps">
      <button
        class.go={not editor.can_save}
        disabled={not editor.troubles.is_empty()}
        on.click={editor.try_it()}
      >
        "Try it"
      </button>
      <button
        class.go={editor.can_save}
        disabled={not editor.can_save}
        on.click={if editor.save() is some(index) { on.save(index) }}
      >
        "Save"
      </button>
    </div>
    <div class="glass tools">
      <Tool
        label="Undo"
        icon={icons.undo_2}
        disabled={not editor.can_undo}
        on.click={editor.take_back()}
      />
      <AddMenu/>
      <Tool label="Help" icon={icons.circle_question_mark} on.click={on.help()}/>
      <Tool label="Leave" icon={icons.log_out} on.click={editor.leave()}/>
    </div>
  </header>
  <footer class="glass bottom-bar">
    <PieceControls/>
    <p id="message" role="status" class.troubled={not editor.troubles.is_empty()}>{@message}</p>
  </footer>
}

view AddMenu() {
  live absent = Member.all.filter(member => editor.can(:add(:penguin(member))))

  <menus.Menu class="ghost" aria-label="Add">
    view label() { <Icon name={icons.plus}/><span>"Add"</span> }
    <AddItem addition={:floe}>"Floe"</AddItem>
    <AddItem addition={:rock}>"Rock"</AddItem>
    for member in @absent {
      <AddItem addition={:penguin(member)}>{member.title}</AddItem>
    }
    if @absent.is_empty() { <menus.MenuItem disabled>"Penguin"</menus.MenuItem> }
  </menus.Menu>
}

// The lagoon takes the focus, so that the arrow keys move the new piece.
view AddItem(addition: Addition, children: view()) {
  <menus.MenuItem
    disabled={not editor.can(:add(addition))}
    on.click={
      editor.add(addition)
      Window.focus("lagoon")
    }
  >
    children()
  </menus.MenuItem>
}
