// Copying a level's link, and showing it instead if the browser refuses.
import browser
import widgets/dialog
import widgets/toasts
import ./levels/made { Design }
import ./links { whole_link }

// The clipboard is behind this so that a test can refuse, as a browser may.
pub port Copier {
  write(text: Str) within forever -> copied | refused
}

pub data BrowserCopier {}

pub BrowserCopier is Copier {
  fn write(self, text: Str) -> Copier.write {
    if await Clipboard.write(text) { :copied } else { :refused }
  }
}

// Returns the link if the browser wouldn't copy it.
pub fn copy_or_return_link(design: Design) -> Text? {
  link = whole_link(design)
  if await Copier.write(link) is :refused { return link }
  toasts.show("Link copied.")
  none
}

pub view ShownLink(link: Str, on.close) {
  <dialog.Dialog class="stack" aria-label="Copy the link" on.close={on.close()}>
    <label>
      "This browser wouldn't copy the link, so copy it from here."
      <input id="link" readonly autofocus value={link} on.mount={element.select()}/>
    </label>
    <button on.click={on.close()}>"Done"</button>
  </dialog.Dialog>
}
