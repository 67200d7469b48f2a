// My levels, in the order that they came. Each has its own best, which goes when it does.
//
// A level is filed under a design that never changes, and that's how its games know it. A new title
// is kept beside that design, so renaming can't part a level from a game in any tab or in storage.
import json { Json }
import ./made { Design, Made, Title }

// If there's a `title`, it's shown and sent in place of the one that the level is filed under.
pub data Standing { best: Int? = none, title: Title? = none }

pub data Shelf { levels: Map<Design, Standing> = Map() }
pub Shelf is Json

// The level as the player sees it, and as its link gives it.
pub fn listed_as(filed: Design, standing: Standing) -> Design {
  claim result.title == (standing.title else filed.title)
  claim result.plan == filed.plan and result.par == filed.par and result.hints == filed.hints

  Design { ..filed, title: standing.title else filed.title }
}

spec fn lists(shelf: Shelf, design: Design) -> Bool {
  any filed, standing in shelf.levels { listed_as(filed, standing) == design }
}

spec fn lists_none_twice(shelf: Shelf) -> Bool {
  every one, its in shelf.levels {
    every other, others in shelf.levels {
      one == other or listed_as(one, its) != listed_as(other, others)
    }
  }
}

spec fn differ_only_in(design: Design, before: Shelf, after: Shelf) -> Bool {
  (every other, standing in before.levels {
    other == design or after.levels.get(other) == standing
  }) and every other, _ in after.levels { other == design or before.levels.has(other) }
}

// Returns what the level that's listed as this design is filed under.
pub fn Shelf.find(self, design: Design) -> Design? {
  claim match result {
    some(filed) => @levels.get(filed) is some(standing) and listed_as(filed, standing) == design
    none => not lists(self, design)
  }

  for filed, standing in @levels {
    if listed_as(filed, standing) == design { return filed }
  }

  none
}

// Returns the level as it's filed. One that's already there keeps its best.
pub fn Shelf.add(edit self, made: Made) -> Made {
  claim @levels.get(result.design) is some(standing)
    and listed_as(result.design, standing) == made.design

  claim if lists(old self, made.design) {
    identical(self, old self)
  } else {
    not (old @levels).has(result.design) and @levels.get(result.design)?.best is none
  }

  claim differ_only_in(result.design, old self, self)
  claim if lists_none_twice(old self) { lists_none_twice(self) }

  if @find(made.design) is some(filed) { return made.retitled(filed.title) }

  // A level that has been renamed may be filed under this design, and then a number stands in.
  var spare = copy made, number = 0
  while @levels.has(spare.design) {
    number += 1
    spare = made.retitled(Title.of("{number}") else panic("a number is a title"))
  }

  @levels[spare.design] = Standing { title: if number > 0 { made.design.title } else { none } }
  spare
}

// Whether this title would make a level the very same as another, which has a best of its own.
pub fn Shelf.is_taken(self, filed: Design, title: Title) -> Bool {
  @find(Design { ..filed, title }) is some(found) and found != filed
}

// This does nothing if the title is taken, or another tab has deleted the level.
pub fn Shelf.rename(edit self, filed: Design, title: Title) {
  claim if (old @levels).get(filed) is some(before)
      and not lists(old self, Design { ..filed, title }) {
    @levels.get(filed) == Standing { best: before.best, title }
  } else {
    identical(self, old self)
  }

  // Every level keeps its place, its layout, par and hints, its best, and what its games know it
  // by.
  claim @levels.keys() == (old @levels).keys()
  claim every design, before in old @levels { @levels.get(design)?.best == before.best }
  claim differ_only_in(filed, old self, self)
  claim if lists_none_twice(old self) { lists_none_twice(self) }

  if @find(Design { ..filed, title }) is not none { return }
  if edit @levels.get(filed) is some(standing) { standing.title = title }
}

pub fn Shelf.remove(edit self, filed: Design) {
  claim not @levels.has(filed) and differ_only_in(filed, old self, self)
  claim if lists_none_twice(old self) { lists_none_twice(self) }

  @levels.retain((other, _) => other != filed)
}

// Another tab may have deleted the level, and a win doesn't bring it back.
pub fn Shelf.record(edit self, filed: Design, turns: Int) {
  claim match (old @levels).get(filed) {
    some(before) => @levels.get(filed)
      == Standing { ..before, best: min(turns, before.best else turns) }
    none => not @levels.has(filed)
  }

  claim differ_only_in(filed, old self, self)
  claim if lists_none_twice(old self) { lists_none_twice(self) }

  if edit @levels.get(filed) is some(standing) {
    standing.best = min(turns, standing.best else turns)
  }
}
