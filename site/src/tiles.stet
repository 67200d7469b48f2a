// How Levels shows a level: as a button with its map, its title and the stars that it has earned.
import ./level_map { LevelMap }
import ./levels/plan { Plan }
import ./rules/score { stars_for }
import ./stars { Stars }

pub view TileHeading(children: view()) { <h3>children()</h3> }

pub view TileGrid(children: view()) { <div class="tiles">children()</div> }

pub view Tile(title: Str, plan: Plan, par: Int, best: Int?, ...button) {
  <button class="plain tile" ...>
    <LevelMap plan={plan}/>
    <strong>{title}</strong>
    <span class="record">
      <Stars count={best.map(turns => stars_for(turns, par)) else 0}/>
      <small>
        if best is some(turns) { "Best {turns}, par {par}" } else { "Par {par}" }
      </small>
    </span>
  </button>
}
