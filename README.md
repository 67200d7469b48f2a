# Penguins on Loose Ice

This is a puzzle game for the browser. A family of penguins is scattered over loose floes, and you slide them one at a time until they all stand on the same floe. Pushing off sends a floe backward, and a stop carries one along and turns it, so each launch opens some routes and closes others. There are twelve levels, and you can make your own and send them to friends.

It's written in Stet, whose pages are experimental, and it has only been tried in Chromium.

## Your first game

You need Stet and Node 22.15 or later. Run this command in the project's folder:

    stet run --watch

1. Open http://127.0.0.1:8080. The first level is First Slide, where Mabel and Pip stand on different floes.
2. Press **Hint**. It aims Mabel at the blue ridge, a little north of east, on heading 78 at strength 9. The bottom bar says "Strength 9: Mabel will bring the family together."
3. Press **Launch**. Mabel skims the gap and stops at the ridge, on Pip's floe.

A card then shows three stars and says:

    All together!
    1 turn, and nobody got wet. That's par.

The rest of this page says [what is proved](#what-is-proved-and-what-is-only-tested), gives the rules for [playing](#playing), for [making levels](#making-levels) and for [what the browser keeps](#what-the-browser-keeps), and ends with a guide to [the code](#the-code). Each known limit is given with its subject.

## What is proved, and what is only tested

The proofs cover made levels as well as the twelve, and take each change to My levels or the draft by itself. They are about calls that return, so they don't rule out a turn that never ends, or a panic except where that's said. They rely on the geometry that measures distances and overlaps, and on numbers such as a penguin's width, and those are only tested.

| Subject | What is proved | What is only tested |
|-|-|-|
| Launches | The floe loses exactly the momentum that the penguin gains, where it stood, and no other floe changes. | The momentum matches the aim, and the ice moves and turns by its pushes. |
| Slides | A slide goes straight on, and overlooks no ridge or penguin. A hit gives all its momentum to that floe alone. It ends in the water only as the rules below say. When two floes bump, one gains what the other loses. | It runs into just the ridges and penguins that are in its way, even on a moving floe. |
| Room | A penguin that takes a new spot is at most 3 units inside that floe's ridges and penguins. | They stay that far apart while the floe moves. |
| Swims | A turn costs two if it ends in a swim, and otherwise one. The swimmer climbs out at the nearest free place of those that the game tries. | Those places are on the rim, and include the nearest free edge of all. |
| Winning | The family is gathered exactly when all stand on one floe, and no win is recorded otherwise. The stars follow from the turns. Recording a win never loses or worsens a best, or changes another level's. | The page records the win under the right level, with the right turns. |
| Undo and reload | A game that comes back is exactly the one that its launches lead to. The record that's made for a reload gives back the same level and game, and a trial is never saved in its place. Time changes nothing between turns. | Undo picks the right game or draft. The page saves when it should, and the record survives the browser's storage. |
| The result card | The places chosen for the card and the family don't overlap, whenever there's room for both. | There is room, and the page measures them and draws them there. |
| Pars of made levels | A level can be added to My levels, or played from there, only if it's sound and its hints win in exactly its par, and no such level fails that check. A draft keeps its shortest win of up to 20 turns, until its layout changes. | Each edit does what it should, and Save is enabled when it should be. |
| My levels | Adding, renaming, deleting or winning a level changes no other and lists none twice. A rename changes only the title. A win changes nothing if its level has gone. Delete goes ahead only after a yes. | Each button makes just its own change, in one tab or two. A game goes on through a rename. |
| Links | A link's text reads back as the same level. Neither reading any text as a level nor checking any layout can panic. | A link survives the address bar, is short enough, and is refused if it's damaged. Playing its hints and drawing it don't panic. |

Everything else is only tested, including all that the page shows and that each of the twelve can be won in its par. A referee with a geometry of its own watches about six thousand random launches, tick by tick. It expects each turn to end within ten seconds, with everyone on the ice and no floe more than half a unit inside anything. Page tests play by mouse, touch and keys, read back words and pixels, and compare random sessions with a plain model. They run the code for the sounds, but nobody has listened to those.

## Playing

Distances are in the lagoon's units, in which a penguin is 34 wide.

### Aiming

- Drag from a penguin the way it should go, and let go. A longer drag is harder, and skims a wider gap. Drag back onto the penguin to call it off.
- You can also tap where you want to aim and press **Launch**, or use the arrow keys and Space. While there's an aim, Space launches wherever the focus is, and Enter presses a button. **Help** lists all the keys.
- While you aim, a line shows the slide and any fall, and dashed outlines show where the ice will end up.

### Slides and the ice

- Every launch gives the floe an equal and opposite push. Bruno is heavy and shoves it far, and the chicks shove it least.
- A penguin slides until a ridge or another penguin stops it, and that hit pushes the floe that carries them.
- A slide looks one tick ahead. If a floe bounces off something in that tick, the penguin may stop a unit or two inside what it hits.
- After each turn, everyone is clear of their own floe's ridges and penguins, to within 3 units. A slide that stops deeper than that ends in a fall there, though its hit still pushes the ice.
- A standing penguin doesn't fend off ice. On the very rim it leans out over the water, and may drift into overlapping a rock, or another floe's ridge or penguin. That's allowed, so long as it can slide away.
- The ice moves only during a turn. Currents run for a moment after each launch, and then wait.
- Floes that stay pressed into each other for a third of a second, as a current can do to a crowd of them, are pried apart. A turn waits for that, until six seconds after its launch at most.

### Swims

- A penguin skims over water for about a quarter of a second before it falls in. A rock, the slush at the lagoon's edge, or a hit while it's over water drops it in at once.
- A penguin that falls in costs exactly one extra turn. It waits for the ice to stop, and then swims to the nearest free edge. If none is free, it goes back to where it stood.
- An edge is free if it has open water beside it, and not ice, a rock or slush. There also has to be room for a penguin, both on the edge and a step inland, clear of every floe's ridges and penguins. A gap with only a thousandth of a unit to spare may be passed up.
- The nearest edge is measured in a straight line. A swimmer dives under any floe or rock on that line, and is drawn faintly there.

### Winning

- The family is gathered only when all stand on the same floe.
- Par earns three stars, up to two turns more earns two, and any other win earns one. The par of one of the twelve is the shortest route that a search found, so it may be possible to beat it.
- If a win comes behind a dialog, the card's main button has the focus once that closes.

### Hints, Undo and starting over

- **Hint** and **Undo** are free. A hint aims the next launch of a route that makes par. If you've left that route, it offers to start over, and a win dismisses that offer.
- Starting over, by Restart, R, Play again or a hint, is one step that Undo takes back. At turn 0 it adds no step.
- A turn that was still playing out counts whole, with any swim or win, when the game comes back by Undo or by a reload, or when the editor opens.
- In **Levels**, picking another level starts it afresh. Picking the open level just closes the list, unless it's won, when that starts it over.

### Small windows

- The game and the editor fit any window down to 320 by 568, either way up. In all of those, the bars keep off the lagoon, and no notice covers the card's buttons.
- Once the ice has stopped after a win, neither the card nor the top bar covers a penguin. The card goes to the top or the bottom, and if that isn't enough, the lagoon moves just as far as it has to.
- A known limit is that the bars are laid out for the browser's usual text size, so all of this holds only at that size.

## Making levels

### The editor

**Make a level**, in Levels, opens the editor on a copy of the open level's start, with its title, its sky and any current. The editor works by mouse, touch or keys. Leaving it returns to the game in progress, untouched.

- You can add, move and remove floes, rocks and penguins, resize a floe, and switch the ridge on each of its eight sides. A floe moves or goes with its penguins.
- To move a piece, drag it, or choose it and use the arrow keys while the focus is off the title. A drag on open water moves the chosen piece, which helps on a small screen.
- The bottom bar chooses a piece, removes it, and has a floe's size and ridges. Width is from east to west, which is down the screen in a tall window. Sizes change by 10, and a floe's uneven outline depends on its size.
- **Undo** takes back each edit, or each whole drag. So does Ctrl+Z, or Cmd+Z on a Mac, anywhere in the editor but the title field. Behind a dialog that key does nothing.
- The browser's own undo and redo change the title only while it has the focus, which a drag takes away.
- A known limit is that the arrow keys and Z don't reach the lagoon while the bottom bar's list of pieces has the focus.

### Layouts

- A level has 2 to 8 floes, up to 4 rocks, and 2 to 5 different family members. A floe can't be removed if that would leave fewer than two penguins.
- A floe is 160 to 380 wide and 160 to 360 high, and neither is over 1.5 times the other. The middle of every piece that's moved stays in the lagoon.
- The editor stops at these limits, and they're checked whenever a level is built, edited or read.
- A layout is unsound if a floe overlaps a floe, a rock or the slush, if a penguin is off the ice or overlaps a ridge or penguin, or if the family is already together. The editor marks and names the trouble.
- A penguin is on the ice if the point that it stands on is. A rock may overlap a rock or the slush.

### The draft and its trial

- There's one draft, which all tabs share, and an edit in one tab clears Undo in the others. **Keep editing**, in Levels, returns to it. Replacing an unsaved draft asks first.
- **Try it** plays a sound layout by the usual rules, with no hint, par, stars or best. A trial's winning turn counts only once the family is gathered.
- A win in 20 turns or fewer enables Save. The fewest turns become the par, and those launches become the hints. On a tie, the first win stays.
- After any edit but the title, the draft must be won again, though undoing the edit brings the win back.
- A trial's win doesn't count if another tab has changed the layout meanwhile. A known limit is that the card may then give the wrong reason.

### My levels

- **Save** adds the draft to My levels, leaves the editor, and shows the level in Levels without opening it. The draft stays, and counts as saved while that very level is in My levels.
- A made level plays like the twelve, but its stars aren't in the total of 36.
- Two made levels are the same only if their titles, layouts and hints all match. The same one is never listed twice, and adding one that's already there keeps its best.
- Different levels never share a best or a kept game, with each other or with the twelve. A new level starts with no best, and only a win gives it one.

### Titles and renaming

- A title has 1 to 24 characters, and isn't blank. Its characters are Unicode code points, so a flag counts as two. It's blank if it has only spaces and what Unicode calls ignorable characters, such as U+200B, and is otherwise kept just as it's typed.
- You type a title in the editor, or press **Rename** on any level in My levels, and the same limits hold in both. In Rename, Enter confirms the title, and Escape or Cancel changes nothing.
- A renamed level keeps its place, layout, par, hints and best. A game on it goes on in any tab, and the draft isn't changed. Copy link then gives the new title, and earlier links keep the old one.
- Rename refuses a title if another level in My levels has that title, layout and hints, since the two would be the same level and one best would be lost. Any other title may be shared.
- A level under its old title is another level. So after a rename, an earlier link or Save on the same draft adds it beside the renamed one, and until then that draft counts as unsaved.
- A known limit is that a title may be made of a character that draws nothing, such as U+2800.

### Deleting

- **Delete** asks first, and then removes the level, its best and its kept game. Nothing else removes a level. If the level was open, the first level not yet won opens.
- A level that's deleted in one tab can be finished in another, under the title that it last had. That game earns no best on any level and doesn't come back after a reload, even if the very same level has been added again.

### Links

- **Copy link** gives a link that holds the whole level in under 2,000 characters, and needs no server. If the browser refuses to copy it, the link is shown.
- Opening a link adds its level to My levels, and acts like picking it there. Anything after the # of the page's address is taken to be a link, and is cleared once it's been read.
- A link is refused if it's damaged, breaks a limit, has a number that's out of range or has an unsound layout, or if its hints don't win in its par. The page says "That link isn't a level that can be played.", and nothing changes.

## What the browser keeps

The browser keeps your best results, My levels, the draft, your choice of sound and one game. Each tab plays its own game, and the one that was changed last is kept.

### Coming back

- A reload, or a later visit in the same browser, brings back the open level with its ice, penguins and turns, but not the aim. Undo then reaches back as far as the last starting over.
- If the kept game is won, can't be read or doesn't fit its level, the first level not yet won opens instead, and the best results stay. A game fits only if its launches still take the same turns, and leave every penguin in the same place to within a unit.
- A reload leaves the editor or a trial, and forgets the editor's Undo steps. It keeps the draft and its win.
- A known limit is that if one stored level can't be read, My levels shows none.

### When a save fails

- Failed saves show one notice at a time, so each takes the place of the last.
- Each new best that can't be saved brings a notice. It stays until it's dismissed, or a later win saves the bests after all. A choice of sound that can't be saved brings a notice too.
- If My levels can't be saved, the page says so. Until you leave the page, a new level can still be played and sent, and a new title holds.
- If a game can't be saved, play goes on without a notice. The game that was kept before is dropped, so that a reload never brings back an earlier one.
- There's a chance of one in a billion that a level that couldn't be saved is taken for one that another tab adds.
- A known limit is that once a save of My levels has failed and another tab has saved them, the first tab's saves may fail until it's reloaded.

## The code

`stet test` runs the tests, and the page tests need Chromium. `stet prove` proves the claims, and `stet release` writes the site to site/dist.

- site/src/rules/ has the game's rules and their claims, with no vars or views. Begin with game.stet. room.stet says how much room a penguin needs.
- site/src/levels/ has the twelve, the referee, and the rules for made levels. plan.stet and title.stet have the limits, trouble.stet says what's unsound, and made.stet checks a par. entry.stet says what a made level is known by, shelf.stet files My levels, and code.stet is what a link holds.
- site/src/picture/ has the drawing, and site/src/editor/ has the editor's state, controls and screen.
- The rest of site/src/ is the page, which begins in app.stet. play.stet has the game's state, attempt.stet is what Undo goes back to, and kept.stet is what a reload brings back. stage.stet has the canvases and the frame loop, and game_screen.stet draws a game on them. level_picker.stet is the Levels dialog. my_levels.stet keeps the made levels, and rename.stet, delete.stet, copy_link.stet and links.stet act on them.
- Tests sit beside their subjects. helpers.tests has the steps that the page tests share, and levels/samples.tests has their levels.
- design/ has the search that sets the pars. After changing a level or the physics, run `stet run design/routes.stet --release`.

The twelve's best results are saved by title, so a new title starts with none. A change to the physics or to a floe's outline can spoil made levels and links, which are refused if their hints no longer win.

The page uses Stet's look, icons, dialog, menus, shortcuts, toasts and undo. Toasts are only for links and failed saves, since the game's messages change with every move of the aim and belong in one fixed line. It leaves out tabs for a floe's size and ridges, since a small window has no room for a row of them. It leaves out tooltips, since the buttons show their labels wherever there's room, and a phone can't hover. The kept game doesn't use `storage.slot`, since a slot follows other tabs.
