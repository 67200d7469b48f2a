// What earlier versions of the page have left in players' browsers has to go on opening.
import json
import test_tabs
import ./helpers { launch, listed, open_game, rename_made, settle, text, turns }
import ./levels/level { aim }
import ./levels/samples { plain_boat, twin }
import ./rules/forecast { forecast }

with test_tabs

test "My levels and a game that were kept before there was Rename still open" {
  set_time_limit(120s)
  design = json.encode(plain_boat)
  tab = open_game()
  turn = `"launches":[{"penguin":1,"heading":52,"strength":10}],"turns":1,"places":[[506,286],[564,242],[560,118],[760,560],[950,140]]`
  tab.store(:local, "game", "\{\"level\":\"\",\"made\":{design},{turn}}")
  tab.store(:local, "my_levels", "\{\"levels\":[[{design},\{\"best\":6}]]}")
  tab.reload()
  expect listed(tab) == ["Boat Best 6, par 5"]
  rename_made(tab, 1, "🐧".repeat(24))
  tab.reload()
  expect turns(tab) == 1 and listed(tab) == ["{"🐧".repeat(24)} Best 6, par 5"]
}

// This is the very text that was stored after opening Twin's link, renaming it "Gift", opening the
// link again and launching Pip.
const gift_and_twin = `{"levels":[[{"title":"Twin","plan":{"sky":"day","plates":[{"x":390,"y":370,"width":270,"height":240,"ridges":[false,false,false,false,false,false,false,false]},{"x":750,"y":320,"width":340,"height":320,"ridges":[true,true,false,false,false,false,false,true]}],"rocks":[],"has_current":false,"penguins":[{"member":"mabel","floe":0,"x":50,"y":0},{"member":"pip","floe":1,"x":20,"y":80}]},"par":1,"hints":[{"penguin":0,"heading":78,"strength":9}]},{"title":"Gift","serial":707888722}],[{"title":"1","plan":{"sky":"day","plates":[{"x":390,"y":370,"width":270,"height":240,"ridges":[false,false,false,false,false,false,false,false]},{"x":750,"y":320,"width":340,"height":320,"ridges":[true,true,false,false,false,false,false,true]}],"rocks":[],"has_current":false,"penguins":[{"member":"mabel","floe":0,"x":50,"y":0},{"member":"pip","floe":1,"x":20,"y":80}]},"par":1,"hints":[{"penguin":0,"heading":78,"strength":9}]},{"title":"Twin","serial":850624829}]],"last_serial":850624829}`
const game_on_twin = `{"level":"","made":{"title":"1","plan":{"sky":"day","plates":[{"x":390,"y":370,"width":270,"height":240,"ridges":[false,false,false,false,false,false,false,false]},{"x":750,"y":320,"width":340,"height":320,"ridges":[true,true,false,false,false,false,false,true]}],"rocks":[],"has_current":false,"penguins":[{"member":"mabel","floe":0,"x":50,"y":0},{"member":"pip","floe":1,"x":20,"y":80}]},"par":1,"hints":[{"penguin":0,"heading":78,"strength":9}]},"serial":850624829,"launches":[{"penguin":1,"heading":80,"strength":1}],"turns":1,"places":[[440,370],[843,385]]}`

test "a game that was kept on a level that's filed under a stand-in title opens, and earns its best" {
  set_time_limit(120s)
  tab = open_game()
  tab.store(:local, "my_levels", gift_and_twin)
  tab.store(:local, "game", game_on_twin)
  tab.reload()
  expect text(tab, "#level") == "Twin" and turns(tab) == 1
  var game = (forecast(twin.plan.start(), aim(1, 80, 1)) else panic("it isn't won")).after
  launch(tab, edit game, aim(0, 78, 9))
  settle()
  expect text(tab, "#result") == "2 turns, and nobody got wet. It can be done in 1."
  expect listed(tab) == ["Gift Par 1", "Twin Best 2, par 1"]
}
