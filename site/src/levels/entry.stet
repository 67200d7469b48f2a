// What one of My levels is known by, in the list, in a game and in the kept game.
import ./made { Design, Made, wins_in }

// An entry never changes, so renaming can't part a level from a game in any tab or in storage.
//
// `filed` is the design that the level was filed under when it was added. Its layout, par and hints
// are the level's, but its title is only a key. That may be an old title, or a number that stood in
// because a renamed level had the key already. For the title to show, ask `my_levels.title_of`.
//
// Once a level is deleted, another may be filed under the same design, but with a later `serial`.
pub data Entry { filed: Design, serial: Int }

// An entry that has been checked. One that's read from storage hasn't been, and may not pass.
pub type Playable { pub readonly entry: Entry }
  claim wins_in(@entry.filed.plan, @entry.filed.hints, @entry.filed.par)

pub fn Playable.checked(entry: Entry) -> Playable? {
  claim if result is some(level) { identical(level.entry, entry) }
  claim if wins_in(entry.filed.plan, entry.filed.hints, entry.filed.par) { result is not none }

  Playable.known_from(try Made.checked(entry.filed), entry)
}

// No title changes how a level is won, so this doesn't need to play the hints again.
pub fn Playable.known_from(made: Made, entry: Entry) -> Playable {
  proved require Design { ..entry.filed, title: made.design.title } == made.design

  Playable { entry }
}
