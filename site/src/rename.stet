// The button that renames one of My levels, and the dialog that asks for the title.
import widgets/dialog
import ./levels/entry { Entry }
import ./levels/title { Title, longest_title }
import ./my_levels
import ./title_field { TitleField }

pub view Rename(id: HtmlName, entry: Entry) {
  var is_asking = false

  <button class="opener" id={id} on.click={@is_asking = true}>"Rename"</button>
  if @is_asking {
    <TitleDialog
      entry={entry}
      on.close={
        @is_asking = false
        // Some browsers don't give a button the focus when it's pressed.
        Window.focus(id)
      }
    />
  }
}

view TitleDialog(entry: Entry, on.close) {
  var typed: Text = my_levels.title_of(entry)
  live title = Title.of(@typed)
  live is_taken = @title is some(title) and my_levels.is_taken(entry, title)

  fn confirm() {
    my_levels.rename(entry, @title else return)
    on.close()
  }

  <dialog.Dialog aria-label="Rename the level" on.close={on.close()}>
    <form on.submit={confirm()}>
      <label>
        "Title"
        <TitleField
          autofocus
          starts_selected={true}
          aria-describedby="title-advice"
          title={@typed}
          on.retitle={@typed = value}
        />
      </label>
      <small id="title-advice" role="status" class={if @is_taken { "danger" } else { "muted" }}>
        if @is_taken {
          "You already have this very level with that title."
        } else if @title is none {
          "It needs a title."
        } else {
          "Up to {longest_title} characters."
        }
      </small>
      <footer>
        <button type="button" on.click={on.close()}>"Cancel"</button>
        <button class="go" disabled={@title is none or @is_taken}>"Rename"</button>
      </footer>
    </form>
  </dialog.Dialog>
}
