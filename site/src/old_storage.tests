// What earlier versions of the page have left in players' browsers has to go on opening.
import json
import test_tabs
import ./helpers { listed, open_game, rename_made, turns }
import ./levels/samples { plain_boat }

with test_tabs

test "My levels and a game that were kept before there was Rename still open" {
  set_time_limit(120s)
  design = json.encode(plain_boat)
  tab = open_game()
  turn = `"launches":[{"penguin":1,"heading":52,"strength":10}],"turns":1,"places":[[506,286],[564,242],[560,118],[760,560],[950,140]]`
  tab.store(:local, "game", "\{\"level\":\"\",\"made\":{design},{turn}}")
  tab.store(:local, "my_levels", "\{\"levels\":[[{design},\{\"best\":6}]]}")
  tab.reload()
  expect listed(tab) == ["Boat Best 6, par 5"]
  rename_made(tab, 1, "🐧".repeat(24))
  tab.reload()
  expect turns(tab) == 1 and listed(tab) == ["{"🐧".repeat(24)} Best 6, par 5"]
}
