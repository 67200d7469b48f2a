// A dialog with a small map of each level, and the stars that it has earned.
import browser
import icons { Icon }
import widgets/dialog
import widgets/toasts
import ./course { Course }
import ./editor/editor
import ./kept
import ./levels/entry { Entry, Playable }
import ./levels/levels { levels }
import ./levels/made { Design }
import ./levels/plan { Plan, Sky }
import ./levels/shelf { Listing }
import ./links
import ./my_levels
import ./picture/figure { scarf_color }
import ./picture/palette { palette_of }
import ./play
import ./progress
import ./rename { Rename }
import ./rules/floe { Floe }
import ./rules/geometry { Vector }
import ./rules/lagoon { height, width }
import ./rules/score { most_stars, stars_for }
import ./stars { Stars }
import ./unsaved

pub view LevelPicker(on.close) {
  fn pick(course: Course) {
    play.open_level(course)
    on.close()
  }

  action make_level() {
    skip if running

    if editor.has_unsaved_draft() {
      detail = "It hasn't been saved, and there's only room for one."
      if not await dialog.confirm(
        "Replace your draft?",
        detail: detail,
        accept: "Replace",
        is_destructive: true,
      ) {
        return
      }
    }

    editor.copy_open_level()
    await on.close()
  }

  <dialog.Dialog class="picker" aria-label="Choose a level" on.close={on.close()}>
    <header class="row">
      <h2>"Levels"</h2>
      <p id="total-stars" class="end">
        "{progress.total_stars} of {levels.size * most_stars} stars"
      </p>
      <button on.click={on.close()}>"Close"</button>
    </header>
    <div class="row making">
      <button on.click={make_level()}><Icon name={icons.pencil_ruler}/>"Make a level"</button>
      if editor.has_draft {
        <button
          on.click={
            editor.open()
            on.close()
          }
        >
          "Keep editing"
        </button>
      }
    </div>
    for sky in Sky.all {
      <h3>{sky.title}</h3>
      <div class="tiles">
        for index, level in levels key index {
          if level.plan.sky == sky {
            <Tile
              id="level-{index + 1}"
              title={Course.numbered(index).numbered_title()}
              plan={level.plan}
              par={level.par}
              best={progress.best_of(level)}
              aria-current={play.course == :numbered(index)}
              on.click={pick(:numbered(index))}
            />
          }
        }
      </div>
    }
    <MyLevels on.pick={pick(value)}/>
  </dialog.Dialog>
}

view MyLevels(on.pick: Course) {
  // A link that the browser wouldn't copy.
  var shown_link: Text? = none

  fn pick(entry: Entry) {
    // This fails only if the physics or the browser's storage has been changed.
    level = Playable.checked(entry)
      else return toasts.show("That level can't be played any more.", kind: :error)

    on.pick(:made(level))
  }

  action copy_link(design: Design) {
    restart if running

    link = links.whole_link(design)
    if await links.Copier.write(link) is :copied {
      toasts.show("Link copied.")
    } else {
      @shown_link = link
    }
  }

  action delete(entry: Entry) {
    skip if running

    question = "Delete “{my_levels.title_of(entry)}”?"
    detail = "Its best result goes with it."
    if not await dialog.confirm(question, detail: detail, accept: "Delete", is_destructive: true) {
      return
    }

    my_levels.remove(entry)
    kept.forget(entry)
    if play.course.entry() == entry { play.open_level(progress.first_level_left()) }
  }

  <section id="my-levels" tabindex="-1">
    <h3>"My levels"</h3>
    if my_levels.has_failed {
      <p class="alert danger">
        "{unsaved.Item.my_levels.failure} Until you leave the page, you can still play them and copy their links."
      </p>
    }
    if my_levels.entries.is_empty() {
      <p class="muted">"Levels that you make or are sent go here."</p>
    }
    <div class="tiles">
      for index, entry in my_levels.entries key entry {
        Listing { design, best } = my_levels.listing(entry) else continue
        <div class="made" role="group" aria-label={design.title}>
          <Tile
            id="made-{index + 1}"
            title={design.title}
            plan={design.plan}
            par={design.par}
            best={best}
            aria-current={play.course.entry() == entry}
            on.click={pick(entry)}
          />
          <div class="actions">
            <Rename id="rename-{index + 1}" entry={entry}/>
            <button on.click={copy_link(design)}>"Copy link"</button>
            <button class="ghost icon" aria-label="Delete" on.click={delete(entry)}>
              <Icon name={icons.trash_2}/>
            </button>
          </div>
        </div>
      }
    </div>
  </section>
  if @shown_link is some(link) { <ShownLink link={link} on.close={@shown_link = none}/> }
}

view ShownLink(link: Str, on.close) {
  <dialog.Dialog class="stack" aria-label="Copy the link" on.close={on.close()}>
    <label>
      "This browser wouldn't copy the link, so copy it from here."
      <input id="link" readonly autofocus value={link} on.mount={element.select()}/>
    </label>
    <button on.click={on.close()}>"Done"</button>
  </dialog.Dialog>
}

view Tile(title: Str, plan: Plan, par: Int, best: Int?, ...button) {
  <button class="plain tile" ...>
    <Chart plan={plan}/>
    <strong>{title}</strong>
    <span class="record">
      <Stars count={best.map(turns => stars_for(turns, par)) else 0}/>
      <small>
        if best is some(turns) { "Best {turns}, par {par}" } else { "Par {par}" }
      </small>
    </span>
  </button>
}

view Chart(plan: Plan) {
  lagoon = plan.lagoon()
  palette = palette_of(plan.sky)

  <svg
    class="chart"
    viewBox="0 0 {width} {height}"
    aria-hidden="true"
    style.background-color={palette.shallows}
  >
    for i, floe in lagoon.floes key i {
      <polygon points={points_of(floe, floe.outline.corners())} fill={palette.snow}/>
      for j, ridge in floe.ridges key j {
        <polyline points={points_of(floe, [ridge.from, ridge.to])}/>
      }
    }
    for i, rock in lagoon.rocks key i {
      <circle cx={rock.center.x} cy={rock.center.y} r={rock.radius} fill="#4b5870"/>
    }
    for i, penguin in plan.penguins key i {
      point = plan.point_of(:penguin(i))
      <circle cx={point.x} cy={point.y} r="26" fill={scarf_color(penguin.member)}/>
    }
  </svg>
}

fn points_of(floe: Floe, spots: [Vector]) -> Text {
  spots
    .map(spot => floe.point_of(spot))
    .map(point => "{point.x.round()},{point.y.round()}")
    .join(" ")
}
