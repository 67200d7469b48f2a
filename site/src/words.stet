// What the page says about the game.
import ./levels/made { highest_par }
import ./rules/forecast { Forecast }
import ./rules/game { Game }

pub fn describe_outlook(game: Game, outlook: Forecast) -> Text {
  name = game.penguins[outlook.aim.penguin].member.title
  "Strength {outlook.aim.strength}: {name} will {ending(game, outlook)}."
}

fn ending(game: Game, outlook: Forecast) -> Str {
  perch = outlook.stop.perch else {
    if outlook.after.is_gathered() { return "swim to the family, which costs an extra turn" }
    return "fall in, which costs an extra turn"
  }

  if outlook.after.is_gathered() { return "bring the family together" }
  if perch.floe == game.penguins[outlook.aim.penguin].perch.floe { return "stay on this floe" }
  if outlook.stop.hit?.obstacle == :ridge {
    "cross, and stop at a ridge"
  } else {
    "cross, and be caught"
  }
}

// This is none unless somebody is in the water.
pub fn describe_swim(game: Game) -> Text? {
  if not game.motion.is_wet() { return none }
  "Splash! {game.penguins[game.mover].member.title} swims to the nearest free edge. That's one extra turn."
}

pub fn describe_result(game: Game, par: Int) -> Text {
  "{describe_turns(game)} {verdict(game.turns(), par)}"
}

pub fn describe_trial(game: Game, has_par: Bool) -> Text {
  if has_par { return "{describe_turns(game)} You can save this level." }
  "{describe_turns(game)} To save it, win in {highest_par} or fewer."
}

fn describe_turns(game: Game) -> Text {
  swims = if game.swims == 0 {
    "and nobody got wet"
  } else {
    "counting {game.swims.with_noun("swim")}"
  }

  "{game.turns().with_noun("turn")}, {swims}."
}

fn verdict(turns: Int, par: Int) -> Text {
  if turns < par { return "You beat the par of {par}!" }
  if turns == par { "That's par." } else { "It can be done in {par}." }
}

// Who shares a floe with whom, for someone who can't see the picture.
pub fn describe_lagoon(game: Game) -> Text {
  var groups = Map<Int, List<Text>>()
  for penguin in game.penguins {
    groups.get_or_insert(penguin.perch.floe, []).push(penguin.member.title)
  }

  places = groups.map((floe, names) => "{names.join(" and ")} on floe {floe + 1}")
  "A lagoon of {game.lagoon.floes.size} floes, with {places.join(", ")}"
}

expect verdict(3, 4) == "You beat the par of 4!"
