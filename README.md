# Penguins on Loose Ice

A puzzle in twelve levels, drawn on a canvas. Slide the penguins one at a time until the whole family stands on one floe. Pushing off sends a floe backward, and a stop carries one along and turns it, so each launch opens some routes and closes others.

It's written in Stet, whose pages are experimental, and it has only been tried in Chromium.

    stet run --watch    # serves it at http://127.0.0.1:8080, and needs Node 22.15 or later
    stet test           # the page tests need Chromium
    stet prove
    stet release        # writes the site to site/dist

## How to play

- **Drag from a penguin** the way it should go, and let go. A longer drag is harder, and skims a wider gap. Drag back onto the penguin to call it off.
- Or tap where you want to aim, and press **Launch**. Or use the arrow keys and Space. **Help** lists all the keys.
- While you aim, a line shows the slide, and dashed outlines show where the ice will end up. Bruno is heavy and shoves it far, and the chicks shove it least.
- Par earns three stars, and up to two turns more earns two. Your best results are kept in the browser.
- **Undo** and **Hint** are free. A hint aims the next launch of a route that makes par, and offers to start over if you've left that route.

## The rules, and how they're checked

The proofs are about calls that return. They don't rule out a panic, or a turn that never ends.

| Rule | Proved | Only tested |
|-|-|-|
| Every launch gives the floe an equal and opposite push. | The penguin's floe loses exactly the momentum that the penguin is given, and no other floe changes. | That this momentum is the penguin's mass times its speed, and how the floe then moves and turns. |
| A penguin slides until a ridge or another penguin stops it. | A slide ends on the ice only with a hit, and the floe that's hit gains all of the slide's momentum. When two floes bump, one gains what the other loses. | Finding what's hit, where the penguin then stands, and when it sinks. |
| A penguin that falls in costs exactly one extra turn. | A launch costs one turn, and falling in costs one more. Nothing else costs any, and a penguin can't fall in twice from one launch. | The count that the page shows. |
| It swims to the nearest free edge. | Of the places that are tried along the rims, it heads for a free one, no free one is nearer, and that's where it stands when the swim ends. | Listing those places, measuring the distance, and judging whether each is free. |
| The family is gathered only when all stand on the same floe. | It counts as gathered exactly when nobody is sliding or swimming and all have the same floe. Penguins that weren't launched keep their spots. | That the page then shows the win, and saves it. |

It's also proved that recording a win never loses a best result or makes one worse.

Tests check that each level can be won in its par, and that random launches end within ten seconds with everyone on the ice. Page tests play by mouse, touch and keys, and read back the words, the figures and pixels of the canvas. They run the code for the sounds, but nobody has listened to those. A par is the shortest route that a search found, so it may be possible to beat one.

### Where the brief was silent

- A penguin skims over water for about a quarter of a second before it falls in. A rock, the slush at the lagoon's edge, or a hit while it's over water drops it in at once.
- An edge is free if it has open water beside it, and not ice, a rock or slush. There also has to be room for a penguin, both on the edge and a step inland, clear of every floe's ridges and penguins. Each rim is tried about every sixth of a penguin's width.
- A swimmer waits for the ice to stop before it picks an edge. If none at all is free, it goes back to where it stood.
- The ice moves only during a turn. Currents too run for a moment after each launch, and then wait.

## The code

- site/src/rules/ has the rules and their claims, with no vars or views. Begin with game.stet.
- site/src/levels/ has the levels, and site/src/picture/ has the drawing.
- The rest of site/src/ is the page: play.stet has its state, pointer.stet and keys.stet its input, and stage.stet its frame loop.
- design/ has the search that sets the pars. After changing a level or the physics, run `stet run design/routes.stet --release`. Best results are saved by a level's title, so a new title starts with none.

The page uses Stet's look, icons, dialog, shortcuts and undo. It leaves out toasts, since its messages change with every move of the aim and belong in one fixed line. It leaves out tooltips, since the buttons show their labels wherever there's room, and a phone can't hover.
