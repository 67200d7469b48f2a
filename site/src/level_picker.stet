// The Levels dialog, which has the twelve, My levels and the way into the editor.
import icons { Icon }
import widgets/dialog
import ./course { Course }
import ./editor/editor
import ./levels/levels { levels }
import ./levels/plan { Sky }
import ./my_levels_list { MyLevelsList }
import ./play
import ./progress
import ./rules/score { most_stars }
import ./tiles { Tile, TileGrid, TileHeading }

pub view LevelPicker(on.close) {
  fn pick(course: Course) {
    play.open_level(course)
    on.close()
  }

  action make_level() {
    skip if running

    if editor.has_unsaved_draft() {
      detail = "It hasn't been saved, and there's only room for one."
      if not await dialog.confirm(
        "Replace your draft?",
        detail: detail,
        accept: "Replace",
        is_destructive: true,
      ) {
        return
      }
    }

    editor.copy_open_level()
    await on.close()
  }

  <dialog.Dialog class="picker" aria-label="Choose a level" on.close={on.close()}>
    <header class="row">
      <h2>"Levels"</h2>
      <p id="total-stars" class="end">
        "{progress.total_stars} of {levels.size * most_stars} stars"
      </p>
      <button on.click={on.close()}>"Close"</button>
    </header>
    <div class="row making">
      <button on.click={make_level()}><Icon name={icons.pencil_ruler}/>"Make a level"</button>
      if editor.has_draft {
        <button
          on.click={
            editor.open()
            on.close()
          }
        >
          "Keep editing"
        </button>
      }
    </div>
    for sky in Sky.all {
      <TileHeading>{sky.title}</TileHeading>
      <TileGrid>
        for index, level in levels key index {
          if level.plan.sky == sky {
            <Tile
              id="level-{index + 1}"
              title={Course.numbered(index).numbered_title()}
              plan={level.plan}
              par={level.par}
              best={progress.best_of(level)}
              aria-current={play.course == :numbered(index)}
              on.click={pick(:numbered(index))}
            />
          }
        }
      </TileGrid>
    }
    <MyLevelsList on.pick={pick(value)}/>
  </dialog.Dialog>
}
