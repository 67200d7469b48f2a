// My levels, as they're shown in Levels, each with its buttons.
import icons { Icon }
import widgets/dialog
import widgets/toasts
import ./copy_link { ShownLink, copy_or_return_link }
import ./course { Course }
import ./delete { delete_level }
import ./levels/entry { Entry, Playable }
import ./levels/made { Design }
import ./levels/shelf { Listing }
import ./my_levels
import ./play
import ./rename { Rename }
import ./tiles { Tile, TileGrid, TileHeading }
import ./unsaved

pub view MyLevelsList(on.pick: Course) {
  // A link that the browser wouldn't copy.
  var shown_link: Text? = none

  fn pick(entry: Entry) {
    // This fails only if the physics or the browser's storage has been changed.
    level = Playable.checked(entry)
      else return toasts.show("That level can't be played any more.", kind: :error)

    on.pick(:made(level))
  }

  action copy_link_of(design: Design) {
    restart if running

    if await copy_or_return_link(design) is some(link) { @shown_link = link }
  }

  action ask_to_delete(entry: Entry) {
    skip if running

    question = "Delete “{my_levels.title_of(entry)}”?"
    detail = "Its best result goes with it."
    if await dialog.confirm(question, detail: detail, accept: "Delete", is_destructive: true) {
      delete_level(entry)
    }
  }

  <section id="my-levels" tabindex="-1">
    <TileHeading>"My levels"</TileHeading>
    if my_levels.has_failed {
      <p class="alert danger">
        "{unsaved.Item.my_levels.failure} Until you leave the page, you can still play them and copy their links."
      </p>
    }
    if my_levels.entries.is_empty() {
      <p class="muted">"Levels that you make or are sent go here."</p>
    }
    <TileGrid>
      for index, entry in my_levels.entries key entry {
        Listing { design, best } = my_levels.listing(entry) else continue
        <div class="made" role="group" aria-label={design.title}>
          <Tile
            id="made-{index + 1}"
            title={design.title}
            plan={design.plan}
            par={design.par}
            best={best}
            aria-current={play.course.entry() == entry}
            on.click={pick(entry)}
          />
          <div class="actions">
            <Rename id="rename-{index + 1}" entry={entry}/>
            <button on.click={copy_link_of(design)}>"Copy link"</button>
            <button class="ghost icon" aria-label="Delete" on.click={ask_to_delete(entry)}>
              <Icon name={icons.trash_2}/>
            </button>
          </div>
        </div>
      }
    </TileGrid>
  </section>
  if @shown_link is some(link) { <ShownLink link={link} on.close={@shown_link = none}/> }
}
