// The card that's shown once the family is gathered.
import page
import ./editor/editor
import ./levels/levels { levels }
import ./picture/layout { Span }
import ./play
import ./result_layout
import ./stars { Stars }
import ./rules/score { stars_for }
import ./viewport
import ./words { describe_result, describe_trial }

// In pixels.
const gap_to_family = 6

const open_dialog = "dialog[open]"

pub view Result(on.browse) {
  // The card's height depends on the window, the font and the sentence.
  task measure {
    restart on viewport.size

    await next_draw()
    card = page.rect("#card") else return
    room = page.rect("#card-room") else return
    result_layout.make_room_for_card(card.height.ceil().to_int_clamped() + gap_to_family, Span {
      from: room.y.to_int_clamped(),
      to: (room.y + room.height).to_int_clamped(),
    })
  }

  // Nothing behind a dialog can take the focus, so the main button waits for that to close.
  task take_focus {
    while not Window.find(open_dialog, "").is_empty() { await Window.wait_for_match(open_dialog) }
    Window.focus("onward")
  }

  <div id="card-room" class.high={result_layout.is_card_high}>
    <section class="glass result" id="card" aria-label="Result">
      <div class="heading">
        if play.course.par() is some(par) { <Stars count={stars_for(play.game.turns(), par)}/> }
        <h2>"All together!"</h2>
      </div>
      <p id="result">
        match play.course.par() {
          some(par) => "{describe_result(play.game, par)}"
          none => "{describe_trial(play.game, editor.par is not none)}"
        }
      </p>
      <div class="row">
        <button on.click={play.restart()}>"Play again"</button>
        if play.course is :numbered(index) and index + 1 < levels.size {
          <button
            class="go"
            id="onward"
            aria-describedby="result"
            on.click={play.open_level(:numbered(index + 1))}
          >
            "Next level"
          </button>
        } else if play.is_trial {
          <button class="go" id="onward" aria-describedby="result" on.click={editor.open()}>
            "Back to editor"
          </button>
        } else {
          <button class="go" id="onward" aria-describedby="result" on.click={on.browse()}>
            if play.course is :made(_) { "See my levels" } else { "See your stars" }
          </button>
        }
      </div>
    </section>
  </div>
}
