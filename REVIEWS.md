# Reviews

## 2027-01-08, at a3999ca

There are four bugs, all small or rare. None breaks the two rules that the Rename ticket says must hold.

### What was tried

- **The built page, in Chromium.** Renaming with odd titles, pasting, an input method, held keys and double presses. Long titles in eleven windows. Damaged and forged links, and the largest level's link. A link opened during a question, or after a win that was cut short. Storage that was really full, with one tab and with two.
- **Random sessions.** 540 steps of links, renames, deletes, wins and reloads in one tab, among levels that differ only in title. All matched a plain model.
- **The physics.** The referee passed 1,920 new crowded layouts. In 960,000 more launches, in games of 200, every turn ended within ten seconds and nobody was left off the ice. Late in a few games with a current, a floe stayed up to 3.5 units inside another floe, a rock or the slush, which README.md's six-second limit allows.

### Bugs, worst first

In these, Twin is a copy of First Slide, won by Mabel 78, 9 and saved as "Twin".

**1. A game on a deleted level earns a best on another level.**
- Input: in tab A, open Twin's link, and rename it "Gift". In tab B, delete Gift, and then open Twin's link. In tab A, press Hint and Launch.
- Right: A finishes Gift, and Twin shows "Par 1". README.md says that a level under its old title is another level, that different levels never share a best, and that one deleted in another tab earns none.
- Seen: A's top bar changes from "Gift" to "Twin" when B opens the link, and after the win both tabs show "Twin, Best 1, par 1".

**2. A title that shows nothing is accepted.**
- Input: rename Twin, paste U+2800 (the blank braille cell, a common way to get an empty name), and press Enter. U+0001 is accepted too.
- Right: "It needs a title." README.md calls a title blank if it has only spaces and invisible characters.
- Seen: the level is saved, and with U+2800 neither My levels nor the top bar shows any title.

**3. A penguin can change floes without moving, and end up deep in its new floe's ridge.** This came once in the 960,000 launches, and not on the twelve.
- Input: with `rng = random.new(24064)`, take `crowded_plan(edit rng)` and turn its current on. Draw each launch as `aim(rng.below(penguins.size), rng.below(360), if rng.chance(0.5) { 10 } else { 1 + rng.below(10) })`, and undo any that wins. The 69th that stands is Dot 334, 10, from the rim of floe 2, where floe 1 has drifted against her.
- Right: README.md says that after each turn everyone is clear of their own floe's ridges, to within 3 units.
- Seen: she stays at (904, 260), now counts as on floe 1, and is 15.7 units inside its ridge.

**4. A forged link panics.** It needs a good checksum, so no accident gives one.
- Input: open `/#level=` and `code_of` Twin with Mabel's `x` set to `Int.max_value()`.
- Right: "That link isn't a level that can be played.", as it says for an `x` of 2^53 - 1.
- Seen: an overflow, and "Something went wrong." The page goes on, and a good link then opens.

### For the owner to decide

Each of these was seen. README.md gives 2, 3 and 4 as rules.

1. **Should a tab be able to save again after one failure?** Let a rename fail in tab A with storage full, make room, open a new level's link in tab B, and close B. A then went on failing to save My levels, though there was room, and a reload lost the level that it had added since. It does say that it couldn't save. Without tab B, A's next save works and keeps everything.
2. **Should the page say when it can't keep a game?** Follow a hint in a made level, fill the storage, follow another and reload. First Slide opens at turn 0. Both turns are gone, and there was no notice.
3. **Should a friend's link replace the kept game?** Follow two hints in one level, open another's link in a new tab, close that, and reload the first tab. It shows the friend's level, and the game is gone. A link from a message usually opens a new tab.
4. **Should a renamed level know its old title?** Its earlier link, or Save on its draft, lists it a second time with no best. That brings back the very title that was a mistake.
5. **Should a long paste always be cut to fit?** Pasting 26 letters over a selected title gives the first 24, unless that title has 24 itself, when the paste is ignored. Pasting "A very long prefix " before "My lovely level" cuts the old words and not the new, and gives "A very long prefix My lo".
6. **Should one unreadable level hide them all?** With one of two stored titles emptied by hand, My levels is empty, with no notice. Nothing that a player can do was found to cause this, but a later release with tighter limits could.

### What's called proved

`stet prove` still passed, in a scratch copy, with all of these slips put in: a rename that records a best of 1, deletes a level without asking and erases the kept game, and a hit whose push on the floe is thrown away. README.md called each of those ruled out by proof, and the next commit corrects it.

## 2027-01-08, a second look, at 9680b31

This looked where the review above didn't. There are three more bugs, all small. None loses a saved level, a best or a game. The code hasn't changed, so the bugs and questions above stand.

### What was tried

- **A search for bad launches on the twelve,** in place of random ones. About eight million launches, steered toward overlaps, found bug 1. No floe ended a tenth of a unit inside anything, and from the most crowded positions every penguin could slide away.
- **The pars.** A wider search beat only Slow Boat's. See question 4.
- **The editor.** 45,000 random edits, with the referee watching a launch on each of the 1,533 sound layouts. Drags that end on a bar or outside the window, Caps Lock, the browser's own shortcuts, and a trial in one tab with an edit in another.
- **The built page, in Chromium.** About 4,800 random clicks, drags, keys, links, resizes and reloads, with no panic. Storage that's blocked altogether, no clipboard, Back and Forward, a page that comes back from the browser's cache, and links with a query or an escaped `=`. The bars in 28 windows, and with larger text.
- **Sizes.** With 500 of the largest level, Levels opens in two seconds and a rename takes one.

### Bugs, worst first

A launch is written as penguin, heading and strength.

**1. Two penguins can end a turn on the same spot of one floe, in the twelve.** It may be akin to bug 3 above, which was seen only on a made layout, and with a ridge. It took a search to find.
- Input: in Slow Boat, Otto 59, 10; Pip 195, 10; Otto 116, 9; Otto 106, 7; Bruno 344, 10; Dot 269, 10; Mabel 119, 2; Dot 254, 5; Mabel 107, 1; and Pip 221, 3.
- Right: README.md says that after each turn everyone is clear of their own floe's penguins, to within 3 units. It allows more only between different floes, as Pip and Dot are before the last launch.
- Seen: Pip crosses to floe 1, and stands at (583, 228) with Dot at (587, 227). They overlap by 30 of their 34 units, and the page draws one over the other.
- Also: in Chicks First, Pip 61, 1; Dot 289, 2; Bruno 222, 10; Bruno 113, 10; Otto 351, 9; Dot 289, 1; Mabel 267, 5; Dot 329, 2; Dot 30, 1; Dot 246, 1; and Bruno 130, 10 leave Bruno 30 units inside Mabel, on floe 2.

**2. In the editor, Ctrl+Z after a move takes back the title, and leaves the move.**
- Input: Make a level from First Slide. Select the title, and type "My maze". Drag floe 1 a little, and press Ctrl+Z.
- Right: the move is undone, or nothing happens, since Help gives only Z. The player had left the title, and was working on the lagoon.
- Seen: the floe stays where it was dragged, the title goes back to "First Slide", and the focus jumps to it. The draft is kept that way. Undo brings "My maze" back, but not after a reload. It's one way to save a level as "First Slide" by mistake, which is the Rename ticket's complaint.

**3. A trial's card can give the wrong reason that a win can't be saved.**
- Input: in tab A, Make a level from First Slide, and Try it. In tab B, Keep editing, and press the left arrow. In tab A, launch Mabel so that she wins.
- Right: the win doesn't count, as the draft has changed. The card should say that, or give no reason.
- Seen: "1 turn, and nobody got wet. To save it, win in 20 or fewer."

### For the owner to decide

Each of these was seen.

1. **Should the arrow keys move a piece that was chosen in the bottom bar?** README.md says to "choose it and use the arrow keys". After Floe 2 is picked from the bar's list, the list keeps the focus, so the right arrow chooses Mabel and moves nothing. Z does nothing there either.
2. **Should the bars allow for large text?** With the browser's text at 24 pixels in place of 16, at 360 by 640, the bottom bar covers Dot at the start of Slow Boat. On a touch screen, Help and the editor's Remove are also all but off the right edge. At 20 pixels Dot is clear.
3. **Should the notice that a best wasn't saved keep off the card?** Win First Slide with storage full. "Your changes couldn't be saved on this device." covers both Play again and Next level until it's dismissed, at 1200 by 900 and at 320 by 568. After that, the next win isn't saved either, and there's no notice.
4. **Should Slow Boat's par be 4?** Otto 52, 10; Pip 187, 6; Bruno 339, 10; and Dot 247, 10 win it, and the card says "You beat the par of 5!" README.md allows that.
