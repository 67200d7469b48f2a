// My levels, in the order that they came. Each has its own best, which goes when it does.
// entry.stet says how a level is filed.
import json { Json }
import ./entry { Entry }
import ./made { Design, Made }
import ./title { Title }

// If there's a `title`, it's shown and sent in place of the one that the level is filed under.
pub data Standing { best: Int? = none, title: Title? = none, serial: Int = 0 }

// A level as the player sees it, and as its link gives it.
pub data Listing { design: Design, best: Int? }

pub type Shelf { levels: Map<Design, Standing> = Map(), last_serial: Int = 0 }
  // No serial is given out twice, so an entry never comes to stand for another level.
  claim every method {
    old @last_serial <= @last_serial and every filed, standing in @levels {
      (old @levels).get(filed)?.serial == standing.serial
        or old @last_serial < standing.serial <= @last_serial
    }
  }

pub Shelf is Json

pub fn Shelf.new() -> Shelf { Shelf {} }

fn listed_as(filed: Design, standing: Standing) -> Design {
  claim result.title == (standing.title else filed.title)
  claim result.plan == filed.plan and result.par == filed.par and result.hints == filed.hints

  Design { ..filed, title: standing.title else filed.title }
}

spec fn lists(shelf: Shelf, design: Design) -> Bool {
  any filed, standing in shelf.levels { listed_as(filed, standing) == design }
}

spec fn lists_none_twice(shelf: Shelf) -> Bool {
  every one, its in shelf.levels {
    every other, others in shelf.levels {
      one == other or listed_as(one, its) != listed_as(other, others)
    }
  }
}

spec fn differ_only_in(design: Design, before: Shelf, after: Shelf) -> Bool {
  (every other, standing in before.levels {
    other == design or after.levels.get(other) == standing
  }) and every other, _ in after.levels { other == design or before.levels.has(other) }
}

fn Shelf.get(self, entry: Entry) -> Standing? {
  standing = try @levels.get(entry.filed)
  if standing.serial == entry.serial { standing } else { none }
}

// This is none once the level has been deleted.
pub fn Shelf.listing(self, entry: Entry) -> Listing? {
  claim match @get(entry) {
    some(its) => result == Listing { design: listed_as(entry.filed, its), best: its.best }
    none => result is none
  }

  standing = try @get(entry)
  Listing { design: listed_as(entry.filed, standing), best: standing.best }
}

pub fn Shelf.entries(self) -> List<Entry> {
  @levels.map((filed, standing) => Entry { filed, serial: standing.serial })
}

// Returns the level that's listed as this design.
pub fn Shelf.find(self, design: Design) -> Entry? {
  claim match result {
    some(entry) => @get(entry) is some(standing) and listed_as(entry.filed, standing) == design
    none => not lists(self, design)
  }

  for filed, standing in @levels {
    if listed_as(filed, standing) == design { return Entry { filed, serial: standing.serial } }
  }

  none
}

// A level that's already there keeps its best. A new one skips `leap` serials, which is random,
// since another tab may have given out the next few and failed to save that.
pub fn Shelf.add(edit self, made: Made, leap: u32) -> Entry {
  claim @get(result) is some(standing) and listed_as(result.filed, standing) == made.design

  claim if lists(old self, made.design) {
    identical(self, old self)
  } else {
    not (old @levels).has(result.filed) and @get(result)?.best is none
  }

  claim differ_only_in(result.filed, old self, self)
  claim if lists_none_twice(old self) { lists_none_twice(self) }

  if @find(made.design) is some(entry) { return entry }

  // A level that has been renamed may be filed under this design, and then a number stands in.
  var filed = copy made.design, number = 0
  while @levels.has(filed) {
    invariant number > 0 or (number == 0 and filed == made.design)

    number += 1
    filed = Design { ..made.design, title: Title.of("{number}") else panic("a number is a title") }
  }

  @last_serial += Int(leap) + 1
  title = if number > 0 { some(made.design.title) } else { none }
  @levels[filed] = Standing { title, serial: @last_serial }
  Entry { filed, serial: @last_serial }
}

// Whether this title would make a level the very same as another, which has a best of its own.
pub fn Shelf.is_taken(self, entry: Entry, title: Title) -> Bool {
  @find(Design { ..entry.filed, title }) is some(found) and found != entry
}

// This does nothing if the title is taken, or another tab has deleted the level.
pub fn Shelf.rename(edit self, entry: Entry, title: Title) {
  claim if old @get(entry) is some(before)
      and not lists(old self, Design { ..entry.filed, title }) {
    @get(entry) == Standing { ..before, title }
  } else {
    identical(self, old self)
  }

  // Every level keeps its place, its layout, par and hints, its best, and what its games know it
  // by.
  claim @levels.keys() == (old @levels).keys()
  claim every filed, before in old @levels {
    @levels.get(filed) is some(after)
      and after.best == before.best
      and after.serial == before.serial
  }

  claim differ_only_in(entry.filed, old self, self)
  claim if lists_none_twice(old self) { lists_none_twice(self) }

  standing = @get(entry) else return
  if @find(Design { ..entry.filed, title }) is not none { return }
  @levels[entry.filed] = Standing { ..standing, title }
}

pub fn Shelf.remove(edit self, entry: Entry) {
  claim if old @get(entry) is none {
    identical(self, old self)
  } else {
    not @levels.has(entry.filed)
  }

  claim differ_only_in(entry.filed, old self, self)
  claim if lists_none_twice(old self) { lists_none_twice(self) }

  if @get(entry) is not none { @levels.retain((filed, _) => filed != entry.filed) }
}

// Another tab may have deleted the level, and then a win changes nothing.
pub fn Shelf.record(edit self, entry: Entry, turns: Int) {
  claim match old @get(entry) {
    some(before) => @get(entry) == Standing { ..before, best: min(turns, before.best else turns) }
    none => identical(self, old self)
  }

  // It never earns a best on another level, even one that's filed as this one was.
  claim every filed, other in old @levels {
    other.serial == entry.serial or @levels.get(filed) == other
  }

  claim differ_only_in(entry.filed, old self, self)
  claim if lists_none_twice(old self) { lists_none_twice(self) }

  standing = @get(entry) else return
  @levels[entry.filed] = Standing { ..standing, best: min(turns, standing.best else turns) }
}
