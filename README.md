# Penguins on Loose Ice

A puzzle in twelve levels, and any that you make, drawn on a canvas. Slide the penguins one at a time until the whole family stands on one floe. Pushing off sends a floe backward, and a stop carries one along and turns it, so each launch opens some routes and closes others.

It's written in Stet, whose pages are experimental, and it has only been tried in Chromium. It has some [known limits](#known-limits).

    stet run --watch    # serves it at http://127.0.0.1:8080, and needs Node 22.15 or later
    stet test           # the page tests need Chromium
    stet prove
    stet release        # writes the site to site/dist

## How to play

- **Drag from a penguin** the way it should go, and let go. A longer drag is harder, and skims a wider gap. Drag back onto the penguin to call it off.
- Or tap where you want to aim, and press **Launch**. Or use the arrow keys and Space. While there's an aim, Space launches wherever the focus is, and Enter presses a button. **Help** lists all the keys.
- While you aim, a line shows the slide, and dashed outlines show where the ice will end up. Bruno is heavy and shoves it far, and the chicks shove it least.
- Par earns three stars, and up to two turns more earns two. Your best results are kept in the browser.
- **Undo** and **Hint** are free. A hint aims the next launch of a route that makes par, and offers to start over if you've left that route.
- **Starting over**, by Restart, R, Play again or a hint, is one step that Undo takes back. At turn 0 it adds no step.
- In **Levels**, picking the open level just closes the list, unless it's won, when that starts it over. Picking another starts that one afresh.
- **A reload**, or a later visit in the same browser, brings back the open level with its ice, penguins and turns, but not the aim. Undo then reaches back as far as the last starting over. If the kept game is won, can't be read or doesn't fit its level, the first level not yet won opens instead, and the best results stay.
- A turn that was still playing out counts whole when the game comes back, by Undo or by reload, with any swim or win.
- **A win** dismisses a hint's offer to start over. If it comes behind any dialog, the card's main button has the focus once that closes.
- Once the ice has stopped after a win, neither the card nor the top bar covers a penguin, in any window down to 320 by 568, either way up. The card goes to the top or the bottom, and if that isn't enough, the lagoon moves just as far as it has to.
- **If the browser can't save** a new best, a notice says so, each time. It stays until it's dismissed, another failed save takes its place, or a later win saves the bests after all. My levels and the choice of sound have notices too. No notice covers the card's buttons, in those same windows.

## Making levels

**Make a level**, in Levels, opens an editor on a copy of the open level's start, with its title, sky and any current. It works by mouse, touch or keys, in windows down to 320 by 568, either way up.

- You can add, move and remove floes, rocks and penguins, resize a floe, switch the ridge on each of its eight sides, and type a title. A floe moves or goes with its penguins.
- A level has 2 to 8 floes, up to 4 rocks, 2 to 5 different family members, and a title of 1 to 24 characters that isn't blank. A floe is 160 to 380 wide and 160 to 360 high, and neither is over 1.5 times the other. The editor stops at these limits.
- A layout is unsound if a floe overlaps a floe, a rock or the slush, a penguin is off the ice or overlaps a ridge or penguin, or the family is already together. The editor marks and names the trouble.
- **Undo** takes back each edit, or whole drag. So does Ctrl+Z, or Cmd+Z on a Mac, anywhere in the editor but the title field. Behind a dialog it does nothing. The browser's own undo and redo change the title only while it has the focus, which a drag takes away.
- There's one draft, and a reload keeps it. **Keep editing** in Levels returns to it, and replacing an unsaved one asks first. Leaving the editor returns to the game in progress, untouched.
- **Try it** plays a sound layout by the usual rules, with no hint, par, stars or best. A win in 20 turns or fewer enables Save, unless another tab has changed the layout meanwhile. The fewest turns become the par, and those launches become the hints. On a tie, the first win stays. After any edit but the title it must be won again, though undoing the edit brings the win back.
- **Save** adds the level to My levels, where it plays like the twelve, but its stars aren't in the total of 36. Two made levels are the same only if title, layout and hints all match. The same one is never listed twice, and different ones never share a best or a kept game, with each other or with the twelve. If saving fails, the page says so, and the level can still be played and sent.
- **Rename** asks for a new title for any level in My levels, with the editor's limits. Enter confirms it, and Escape or Cancel changes nothing. The level keeps its place, layout, par, hints and best, a game on it goes on in any tab, and the draft isn't changed. Copy link then gives the new title, and earlier links keep the old one. If saving fails, the page says so, and the new title holds until you leave the page.
- **Delete** asks first, and removes the level and its best. If it was open, the first level not yet won opens.
- **Copy link** gives a link that holds the whole level in under 2,000 characters, and needs no server. If copying is refused, the link is shown. Opening it adds the level to My levels, and acts like picking it there.
- A link that's damaged, breaks a limit, has a number that's out of range, has an unsound layout, or whose hints don't win in its par, shows "That link isn't a level that can be played." It changes nothing.

To move a piece, drag it, or choose it and use the arrow keys, once the focus is off the title and the bottom bar's list. A drag on open water moves the chosen piece, which helps on a small screen. The bottom bar chooses a piece, removes it, and has a floe's size and ridges. Width is from east to west, which is down the screen in a tall window.

## The rules, and how they're checked

The proofs are about calls that return. Except where a row says so, they don't rule out a panic, and none rules out a turn that never ends. They also stop at the geometry, which the claims share with the code: measuring a distance, turning a spot with its floe, and telling whether a point is on a floe or inside the shore. That's only tested, and so are the numbers, such as a penguin's width and the length of a skim.

| Rule | Proved | Only tested |
|-|-|-|
| Every launch gives the floe an equal and opposite push. | The penguin's floe loses exactly the momentum that the penguin is given, by a push where it stood, and no other floe changes. The slide starts there, and until it stops, its velocity is that momentum over the penguin's mass. | That this momentum matches the aim, which is tried for every penguin and every aim. How a floe that's been pushed moves and turns. |
| A penguin slides until a ridge or another penguin stops it. | Each step of a slide goes straight on, unless it runs into one of the ridges or penguins, and none of them is overlooked. After a hit, the penguin stands where it stopped, or falls in if there's no ice or no room there. The hit gives all of the slide's momentum to the floe that's hit, and none to any other. Without a hit, a slide ends only over water, exactly when the skim runs out or reaches a rock or the slush. When two floes bump, one gains what the other loses. | Whether it runs into a given ridge or penguin, whose floe may be moving. That it has room whenever it's 3 units or less inside them. That the ice keeps the pushes from hits and bumps, and moves by them. |
| After each turn, everyone is clear of their own floe's penguins and ridges, to within 3 units. | Whenever a penguin takes a new spot, after a slide or a swim, it's that clear of them. | That they stay as far apart while their floe moves and turns. |
| A penguin that falls in costs exactly one extra turn. | A whole turn costs one if the slide ends on the ice, and two if it ends in the water. Nothing else costs any. | The count that the page shows. |
| It swims to the nearest free edge. | The swim begins where the penguin fell in. The game tries a list of places, including the nearest point of every side of every floe, and judges each one free exactly as described below. The penguin climbs out at the nearest free one, clear of every penguin and ridge, and the ice stays still while it swims. It goes back to its old spot only if none is free. | That those places lie on the rim and include both ends of every free stretch, and that the spot it stands on is on the ice. Telling when the ice has stopped. |
| The family is gathered only when all stand on the same floe. | It counts as gathered exactly when nobody is sliding or swimming and all have the same floe. Penguins that weren't launched keep their spots. The page asks to save a win only for a gathered family. | That the page does show the win, and saves it under the right level with the right turns. |

A game that comes back, by Undo or by reload, is proved to be exactly the one that its launches lead to from its level's start, with every turn played out. What the page writes down for a reload is proved to read back as that same level and game. The rest is only tested: which game Undo picks, when the page saves, the browser's storage, and what the screen shows. For that, random sessions of launches, restarts, Undos, picks and reloads are compared with a plain model.

It's proved that the places chosen for the card and the family don't overlap, and lie between the top bar and the bottom of the window, whenever there's room for both. That there is room even on the largest floe, the measuring of the bar, the card and the penguins, and that the page draws them in those places are only tested.

For made levels, the proofs cover each change to My levels or the draft, taken by itself. It's only tested that a button makes that change and no other, to the right level, and that it's stored, with one tab or two.

| Rule | Proved | Only tested |
|-|-|-|
| A level that's saved, or opened from a link, can be won in exactly its par by its hints. | A level can't be added to My levels or played from there unless its layout is sound, and its hints gather the family in exactly its par, of 20 at most. No level that meets those conditions fails the check, and the check skips no piece or pair of pieces. | Whether two shapes overlap, which is compared with the referee's geometry. That Hint aims those launches. |
| A link gives exactly the level. | The text that a link holds reads back as that same level. | Its trip through the address, its length, and that a damaged one is refused, which goes by a checksum. |
| No link can crash the page. | Reading any text as a level never panics, and nor does checking whether any layout is sound, whatever its numbers. | Playing a link's hints on a sound layout, and drawing it. Huge numbers are tried in every part of a link. |
| Making, opening or deleting a level never loses or earns a best on another. | Adding a level, deleting it or recording its win changes no other in My levels, and adding one again keeps its best. A new level starts with no best. Delete goes ahead only after a yes. Trying a draft never saves it as the game in progress. | That nothing but a win records a best, and nothing but Delete removes a level. |
| A win never earns a best on another level. | A game knows its level by the design that it's filed under and a serial number, and each level that's added gets a higher number than any before. Recording a win changes only that level, and nothing if it has gone. The kept game reads back with the same number. | That the page records a win under its game's number, before and after a reload. The numbers go up by random steps, so a level that couldn't be saved shares one with another tab's only by a chance of one in a billion. |
| A renamed level has the same layout, par, hints and best. | Renaming gives the level exactly that title, unless it's taken or the level has gone, and changes no other. Every level keeps its place, layout, par, hints and best. Adding, renaming, deleting or winning a level never lists one twice. | That the title is the one that was typed, and that the list, the top bar and Copy link give it. |
| Renaming never restarts or loses the game in progress. | Only that a game still finds its level in My levels after a rename. | That the game goes on with its turns and Undo, and comes back after a reload, even if another tab renames its level or the new title can't be saved. |
| The fewest turns become the par. | A draft takes a win only if it has 20 turns or fewer, and fewer than the one it has. A change of layout drops the win, and a change of title keeps it. Going back to an earlier layout brings back that one's win. | Which draft Undo goes back to, what each edit does to the layout, and when Save is enabled. |

The limits on floes, rocks, penguins and titles are checked whenever a level is built, edited or read. The proofs about launches, swims and gathering cover made levels as they do the twelve.

It's also proved that time passing between turns changes nothing, that a number of turns earns the stars described above, and that recording a win never loses a best result, makes one worse or changes another level's.

Tests check that each level can be won in its par. A par is the shortest route that a search found, so it may be possible to beat one.

A referee in site/src/levels/ watches about two thousand random launches on the twelve, a thousand on crowded random layouts, and three thousand from huddles where two floes meet, tick by tick. It measures them with a geometry of its own. It checks each slide's path and stop, that a swimmer comes out at a free edge and passes up no nearer one, and that the turn ends within ten seconds, as it was forecast. After each turn, everyone has to be on the ice and clear of their floe's ridges and penguins, and no floe may be on a rock, the slush or another floe. It allows a penguin to overlap by 3 units, and a floe by half of one. A penguin is 34 wide.

Page tests play by mouse, touch and keys, and read back the words, the figures and pixels of the canvas. They check that the bars stay off the lagoon, and notices off the card's buttons, in windows down to 320 by 568, either way up, and find the family on the canvas after wins by the hints, against the shore and spread over the largest floe. They run the code for the sounds, but nobody has listened to those.

### Known limits

- A title may be made of a character that draws nothing, such as U+2800.
- Once a save of My levels has failed and another tab has saved them, the first tab's saves may fail until it's reloaded.
- If one stored level can't be read, My levels shows none.
- A trial's win doesn't count if another tab has changed the layout, whatever reason the card gives.
- The arrow keys and Z don't reach the lagoon while the editor's list of pieces has the focus.
- The bars are laid out for the browser's usual text size. What this page says about fitting a window is for that size.

### Where the brief was silent

- A penguin skims over water for about a quarter of a second before it falls in. A rock, the slush at the lagoon's edge, or a hit while it's over water drops it in at once.
- An edge is free if it has open water beside it, and not ice, a rock or slush. There also has to be room for a penguin, both on the edge and a step inland, clear of every floe's ridges and penguins. A gap with only a thousandth of a unit to spare may be passed up.
- "Nearest" is measured in a straight line. A swimmer dives under any floe or rock on that line, and is drawn faintly there.
- A swimmer waits for the ice to stop before it picks an edge. If none at all is free, it goes back to where it stood.
- A standing penguin doesn't fend off ice. If it's on the very rim, it leans out over the water, and may drift into overlapping a rock, or another floe's ridge or penguin. That's allowed, so long as it can slide away.
- A slide looks one tick ahead. If a floe bounces off something in that tick, the penguin may stop a unit or two inside what it hits.
- If a slide stops more than 3 units inside a penguin or ridge of the floe under it, the penguin falls in there, and swims as usual. The hit still pushes the ice, and the preview shows the fall.
- The ice moves only during a turn. Currents too run for a moment after each launch, and then wait.
- Floes that stay pressed into each other for a third of a second, as a current can do to a crowd of them, are pried apart. A turn waits for that, until six seconds after its launch at most.
- A browser keeps one game. Each tab plays its own, and the one that was changed last is kept.
- A kept game fits its level only if its launches still take the same turns, and leave every penguin in the same place to within a unit.
- If the browser can't save a game, play goes on without a notice. The game that was kept before is dropped, so that a reload never brings back an earlier one.
- A penguin is on the ice if the point that it stands on is. A rock may overlap a rock or the slush. The middle of every piece that's moved stays in the lagoon.
- A floe can't be removed if that would leave fewer than two penguins. Sizes change by 10, and a floe's uneven outline depends on its size.
- A title's characters are Unicode code points, so a flag counts as two. It's blank if it has only spaces and what Unicode calls ignorable characters, such as U+200B, and is otherwise kept just as it's typed.
- Save leaves the editor, and shows the level in Levels without opening it. The draft stays, and counts as saved while that very level is in My levels.
- A reload leaves the editor or a trial, and forgets the editor's Undo steps, but not the draft's win. Tabs share the one draft, and an edit in one clears Undo in the others.
- A turn that's playing out when the editor opens counts whole. A trial's winning turn counts only once the family is gathered.
- A level that's deleted in one tab can be finished in another, under the title that it last had. That game earns no best on any level and doesn't come back after a reload, even if the very same level has been added again.
- A title is refused if another level in My levels has that title, layout and hints, since the two would be the same level and one best would be lost. Any other title may be shared.
- A level under its old title is another level. So after a rename, an earlier link or Save on the same draft adds it beside the renamed one, with no best, and that draft counts as unsaved.
- Anything after the # of the page's address is taken to be a link. It's cleared once it's been read.

## The code

- site/src/rules/ has the rules and their claims, with no vars or views. Begin with game.stet.
- site/src/levels/ has the levels, and the rules for made ones: plan.stet has the limits, trouble.stet what's unsound, made.stet the check of a par, shelf.stet how My levels are filed and renamed, and code.stet what a link holds. site/src/picture/ has the drawing, and site/src/editor/ the editor's state and controls.
- The rest of site/src/ is the page: play.stet has its state, attempt.stet what Undo goes back to, kept.stet what a reload brings back, my_levels.stet, rename.stet and links.stet the made levels, unsaved.stet the notices of failed saves, pointer.stet and keys.stet its input, and stage.stet its frame loop. The kept game doesn't use `storage.slot`, since a slot follows other tabs.
- design/ has the search that sets the pars. After changing a level or the physics, run `stet run design/routes.stet --release`. The twelve's best results are saved by title, so a new title starts with none. A change to the physics or to a floe's outline can also spoil made levels and links, which are refused if their hints no longer win.

The page uses Stet's look, icons, dialog, menus, shortcuts, toasts and undo. Toasts are only for links and failed saves, since the game's messages change with every move of the aim and belong in one fixed line. It leaves out tabs for a floe's size and ridges, since a small window has no room for a row of them. It leaves out tooltips, since the buttons show their labels wherever there's room, and a phone can't hover.
