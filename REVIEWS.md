# Reviews

## 2027-01-08, at a3999ca

There are four bugs, all small or rare. None breaks the two rules that the Rename ticket says must hold.

### What was tried

- **The built page, in Chromium.** Renaming with odd titles, pasting, an input method, held keys and double presses. Long titles in eleven windows. Damaged and forged links, and the largest level's link. A link opened during a question, or after a win that was cut short. Storage that was really full, with one tab and with two.
- **Random sessions.** 540 steps of links, renames, deletes, wins and reloads in one tab, among levels that differ only in title. All matched a plain model.
- **The physics.** The referee passed 1,920 new crowded layouts. In 960,000 more launches, in games of 200, every turn ended within ten seconds and nobody was left off the ice. Late in a few games with a current, a floe stayed up to 3.5 units inside another floe, a rock or the slush, which README.md's six-second limit allows.

### Bugs, worst first

In these, Twin is a copy of First Slide, won by Mabel 78, 9 and saved as "Twin".

**1. A game on a deleted level earns a best on another level.**
- Input: in tab A, open Twin's link, and rename it "Gift". In tab B, delete Gift, and then open Twin's link. In tab A, press Hint and Launch.
- Right: A finishes Gift, and Twin shows "Par 1". README.md says that a level under its old title is another level, that different levels never share a best, and that one deleted in another tab earns none.
- Seen: A's top bar changes from "Gift" to "Twin" when B opens the link, and after the win both tabs show "Twin, Best 1, par 1".

**2. A title that shows nothing is accepted.**
- Input: rename Twin, paste U+2800 (the blank braille cell, a common way to get an empty name), and press Enter. U+0001 is accepted too.
- Right: "It needs a title." README.md calls a title blank if it has only spaces and invisible characters.
- Seen: the level is saved, and with U+2800 neither My levels nor the top bar shows any title.

**3. A penguin can change floes without moving, and end up deep in its new floe's ridge.** This came once in the 960,000 launches, and not on the twelve.
- Input: with `rng = random.new(24064)`, take `crowded_plan(edit rng)` and turn its current on. Draw each launch as `aim(rng.below(penguins.size), rng.below(360), if rng.chance(0.5) { 10 } else { 1 + rng.below(10) })`, and undo any that wins. The 69th that stands is Dot 334, 10, from the rim of floe 2, where floe 1 has drifted against her.
- Right: README.md says that after each turn everyone is clear of their own floe's ridges, to within 3 units.
- Seen: she stays at (904, 260), now counts as on floe 1, and is 15.7 units inside its ridge.

**4. A forged link panics.** It needs a good checksum, so no accident gives one.
- Input: open `/#level=` and `code_of` Twin with Mabel's `x` set to `Int.max_value()`.
- Right: "That link isn't a level that can be played.", as it says for an `x` of 2^53 - 1.
- Seen: an overflow, and "Something went wrong." The page goes on, and a good link then opens.

### For the owner to decide

Each of these was seen. README.md gives 2, 3 and 4 as rules.

1. **Should a tab be able to save again after one failure?** Let a rename fail in tab A with storage full, make room, open a new level's link in tab B, and close B. A then went on failing to save My levels, though there was room, and a reload lost the level that it had added since. It does say that it couldn't save. Without tab B, A's next save works and keeps everything.
2. **Should the page say when it can't keep a game?** Follow a hint in a made level, fill the storage, follow another and reload. First Slide opens at turn 0. Both turns are gone, and there was no notice.
3. **Should a friend's link replace the kept game?** Follow two hints in one level, open another's link in a new tab, close that, and reload the first tab. It shows the friend's level, and the game is gone. A link from a message usually opens a new tab.
4. **Should a renamed level know its old title?** Its earlier link, or Save on its draft, lists it a second time with no best. That brings back the very title that was a mistake.
5. **Should a long paste always be cut to fit?** Pasting 26 letters over a selected title gives the first 24, unless that title has 24 itself, when the paste is ignored. Pasting "A very long prefix " before "My lovely level" cuts the old words and not the new, and gives "A very long prefix My lo".
6. **Should one unreadable level hide them all?** With one of two stored titles emptied by hand, My levels is empty, with no notice. Nothing that a player can do was found to cause this, but a later release with tighter limits could.

### What's called proved

`stet prove` still passed, in a scratch copy, with all of these slips put in: a rename that records a best of 1, deletes a level without asking and erases the kept game, and a hit whose push on the floe is thrown away. README.md called each of those ruled out by proof, and the next commit corrects it.
