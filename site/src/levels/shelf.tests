import random
import ./samples { ridgeless, twin }

fn checked(design: Design) -> Made { Made.checked(design) else panic("it isn't a level") }

// A plain model of a level in the list, which a rename changes in place.
data Row { design: Design, best: Int? = none }

fn rows_of(shelf: Shelf) -> List<Row> {
  shelf.levels.map((filed, standing) => Row {
    design: listed_as(filed, standing),
    best: standing.best,
  })
}

test "a level under its old title is another level, and under its new one is itself" {
  var shelf = Shelf {}
  gift = Design { ..twin, title: "Gift" }
  entry = shelf.add(checked(twin), 0)
  shelf.record(entry, 3)
  shelf.rename(entry, "Gift")
  expect shelf.add(checked(gift), 0) == entry
  again = shelf.add(checked(twin), 0)
  expect rows_of(shelf) == [Row { design: gift, best: 3 }, Row { design: twin }]
  expect shelf.is_taken(again, "Gift") and shelf.is_taken(entry, "Twin")
  expect not shelf.is_taken(entry, "Gift") and not shelf.is_taken(again, "1")
}

test "adding, renaming, winning and deleting match a plain list" {
  var rng = random.new(each(0..5))
  samples = [twin, ridgeless]
  titles: List<Title> = ["Twin", "Gift", "1", "2"]
  var shelf = Shelf {}, rows = List<Row>()
  for _ in 0..300 {
    title = titles[rng.below(titles.size)]
    if rows.is_empty() or rng.chance(0.25) {
      made = checked(Design { ..samples[rng.below(2)], title })
      added = shelf.add(made, 0)
      if not rows.any(row => row.design == made.design) { rows.push(Row { design: made.design }) }
      expect shelf.entries().find(added) == rows.find_where(it => it.design == made.design)
    } else {
      at = rng.below(rows.size)
      entry = shelf.entries()[at]
      match rng.below(4) {
        0 => {
          shelf.remove(entry)
          _ = rows.remove(at)
        }
        1 => {
          turns = rng.between(1, 9)
          shelf.record(entry, turns)
          rows[at].best = min(turns, rows[at].best else 9)
        }
        else => {
          renamed = Design { ..rows[at].design, title }
          is_free = renamed == rows[at].design or not rows.any(row => row.design == renamed)
          expect shelf.is_taken(entry, title) == not is_free
          shelf.rename(entry, title)
          if is_free { rows[at].design = renamed }
        }
      }
    }

    expect rows_of(shelf) == rows
  }
}

test "a game's win counts for the level that it began on, if that's still there, and for no other" {
  var rng = random.new(each(0..20))
  titles: List<Title> = ["Twin", "Gift", "1"]
  var shelf = Shelf {}

  // Each row has the step at which it was added, and each game has its row's.
  var rows = List<(Int, Int?)>(), games = List<(Int, Entry)>()
  for step in 0..100 {
    title = titles[rng.below(titles.size)]
    if games.is_empty() or rng.chance(0.3) {
      entry = shelf.add(checked(Design { ..twin, title }), 0)
      if shelf.levels.size > rows.size { rows.push((step, none)) }
      games.push((rows[shelf.entries().find(entry) else panic("it was added")].0, entry))
    } else {
      (added_at, entry) = games[rng.between(max(0, games.size - 5), games.size - 1)]
      match rng.below(3) {
        0 => shelf.rename(entry, title)
        1 => {
          shelf.remove(entry)
          rows.retain(row => row.0 != added_at)
        }
        else => {
          shelf.record(entry, 100 - step)
          for edit row in rows {
            if row.0 == added_at { row.1 = 100 - step }
          }
        }
      }
    }

    expect rows_of(shelf).map(row => row.best) == rows.map(row => row.1)
  }
}
