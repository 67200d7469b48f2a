// My levels, in the order that they came. Each has its own best, which goes when it does.
import json { Json }
import ./made { Design, Made }

pub data Standing { best: Int? = none }

// A map has each key once, so the same level is never listed twice.
pub data Shelf { levels: Map<Design, Standing> = Map() }
pub Shelf is Json

spec fn differ_only_in(design: Design, before: Shelf, after: Shelf) -> Bool {
  (every other, standing in before.levels {
    other == design or after.levels.get(other) == standing
  }) and every other, _ in after.levels { other == design or before.levels.has(other) }
}

// A level that's already there keeps its best.
pub fn Shelf.add(edit self, made: Made) {
  claim @levels.get(made.design) == ((old @levels).get(made.design) else Standing {})
  claim differ_only_in(made.design, old self, self)

  if not @levels.has(made.design) { @levels[made.design] = Standing {} }
}

pub fn Shelf.remove(edit self, design: Design) {
  claim not @levels.has(design) and differ_only_in(design, old self, self)

  @levels.retain((other, _) => other != design)
}

// Another tab may have deleted the level, and a win doesn't bring it back.
pub fn Shelf.record(edit self, design: Design, turns: Int) {
  claim match (old @levels).get(design) {
    some(before) => @levels.get(design)?.best == min(turns, before.best else turns)
    none => not @levels.has(design)
  }

  claim differ_only_in(design, old self, self)

  if edit @levels.get(design) is some(standing) {
    standing.best = min(turns, standing.best else turns)
  }
}
