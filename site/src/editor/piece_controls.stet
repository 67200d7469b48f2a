// What can be done to the chosen piece. A wide window shows it all. A narrow one has room for one
// row, so a floe's size and its ridges each take that over in turn.
import icons { Icon }
import ../levels/edits { Edit }
import ../levels/plan { Compass }
import ../viewport
import ./editor { size_step }
import ./wording { name_of }

type Row = main | size | ridges

table side_name(side: Compass) -> Str {
  :e  => "East"
  :se => "Southeast"
  :s  => "South"
  :sw => "Southwest"
  :w  => "West"
  :nw => "Northwest"
  :n  => "North"
  :ne => "Northeast"
}

pub view PieceControls() {
  var opened = Row.main
  live row = if editor.chosen is :floe(_) { @opened } else { Row.main }
  live pieces = editor.plan.pieces()

  fn open(row: Row) {
    @opened = row
    Window.focus("back")
  }

  fn go_back() {
    Window.focus("open-{@opened.name}")
    @opened = :main
  }

  <div class="piece showing-{@row.name}" class.turned={viewport.is_turned} tabindex="-1">
    <button class="ghost" id="back" aria-label="Back" on.click={go_back()}>
      <Icon name={icons.chevron_left}/>
    </button>
    <div class="main">
      <select
        aria-label="Piece"
        value={@pieces.find(editor.chosen) else 0}
        on.change={editor.choose(@pieces[value])}
      >
        for i, piece in @pieces key i { <option value={i}>{name_of(editor.plan, piece)}</option> }
      </select>
      if editor.chosen is :floe(_) {
        <button class="opener" id="open-size" on.click={open(:size)}>"Size"</button>
        <button class="opener" id="open-ridges" on.click={open(:ridges)}>"Ridges"</button>
      }
      <EditButton label="Remove" icon={icons.trash_2} change={:remove(editor.chosen)}/>
    </div>
    if editor.chosen is :floe(floe) {
      <Size floe={floe}/>
      <Ridges floe={floe}/>
    }
  </div>
}

view EditButton(label: Str, icon: icons.Drawing, change: Edit) {
  <button
    class="ghost"
    aria-label={label}
    disabled={not editor.can(change)}
    on.click={editor.make(change)}
  >
    <Icon name={icon}/>
  </button>
}

view Size(floe: Int) {
  plate = editor.plan.plates.get(floe) else return

  <div class="size" role="group" aria-label="Size">
    <EditButton label="Narrower" icon={icons.minus} change={:resize(floe, -size_step, 0)}/>
    <output id="width" aria-label="Width">
      <Icon name={icons.move_horizontal}/>"{plate.width}"
    </output>
    <EditButton label="Wider" icon={icons.plus} change={:resize(floe, size_step, 0)}/>
    <EditButton label="Lower" icon={icons.minus} change={:resize(floe, 0, -size_step)}/>
    <output id="height" aria-label="Height">
      <Icon name={icons.move_vertical}/>"{plate.height}"
    </output>
    <EditButton label="Higher" icon={icons.plus} change={:resize(floe, 0, size_step)}/>
  </div>
}

view Ridges(floe: Int) {
  plate = editor.plan.plates.get(floe) else return

  <div class="ridges" role="group" aria-label="Ridges">
    for side in Compass.all {
      <button
        class="ghost"
        aria-label="{side_name(side)} ridge"
        aria-pressed={plate.ridges[Int(side)]}
        on.click={editor.make(:switch_ridge(floe, side))}
      >
        <svg viewBox="-12 -12 24 24" aria-hidden="true">
          <polygon points="9,-4 9,4 4,9 -4,9 -9,4 -9,-4 -4,-9 4,-9"/>
          <path d="M9 -4.5 V4.5" transform="rotate({45 * Int(side)})"/>
        </svg>
      </button>
    }
  </div>
}
