// What the editor says about a layout.
import ../levels/plan { Piece, Plan }
import ../levels/trouble { Trouble }

pub fn name_of(plan: Plan, piece: Piece) -> Text {
  match piece {
    :floe(i) => "Floe {i + 1}"
    :rock(i) => "Rock {i + 1}"
    :penguin(i) => plan.penguins[i].member.title
  }
}

// There's room for one, so it's the chosen piece's if that has any.
pub fn describe_troubles(plan: Plan, troubles: [Trouble], chosen: Piece) -> Text? {
  named = troubles.first_where(it => it.involves(chosen)) else try troubles.first()
  sentence = describe_trouble(plan, named)
  if troubles.size == 1 { return sentence }
  "{sentence} More trouble is marked in red."
}

fn describe_trouble(plan: Plan, trouble: Trouble) -> Text {
  match trouble {
    :floe_on_floe(floe, other) => "Floe {floe + 1} overlaps floe {other + 1}."
    :floe_on_rock(floe, rock) => "Floe {floe + 1} overlaps rock {rock + 1}."
    :floe_on_slush(floe) => "Floe {floe + 1} overlaps the slush."
    :off_ice(i) => "{name_of(plan, :penguin(i))} is off the ice."
    :penguin_on_ridge(i) => "{name_of(plan, :penguin(i))} overlaps a ridge."
    :penguin_on_penguin(i, j) =>
      "{name_of(plan, :penguin(i))} overlaps {name_of(plan, :penguin(j))}."
    :already_together => "The family is already together."
  }
}

// Where everything is, for someone who can't see the picture.
pub fn describe_plan(plan: Plan) -> Text {
  sentences = plan.pieces().map(piece => {
    (x, y) = plan.place_of(piece)
    footing = if piece is :penguin(i) and plan.penguins[i].floe is some(floe) {
      " on floe {floe + 1}"
    } else {
      ""
    }

    "{name_of(plan, piece)}{footing} at {x}, {y}."
  })

  sentences.join(" ")
}
