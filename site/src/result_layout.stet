// After a win, the card and the lagoon are placed for where the family will be once the ice stops.
import ./picture/camera { Camera }
import ./picture/layout { Layout, Span, arrange, shift_into }
import ./picture/penguins { family_extent }
import ./play
import ./rules/geometry { xy }
import ./viewport

// `room` is the part of the window that the card shares with the family.
data Card { height: Size, room: Span }

// This is none until a card has been drawn and measured.
var card: Card? = none
pub live card_height = @card?.height else 0

live family = family_extent(viewport.centered, play.ending)

live layout = if @card is some(card) {
  arrange(@family.down, card.room, card.height)
} else {
  Layout {}
}

pub live is_card_high = @layout.is_card_high

live shift_across = shift_into(@family.across, Span { from: 0, to: viewport.size.width })
pub live camera = Camera { ..viewport.centered, shift: xy(F64(@shift_across), F64(@layout.shift)) }

pub fn make_room_for_card(height: Size, room: Span) { @card = Card { height, room } }
