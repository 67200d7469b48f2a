// How the result card and the family share the window.

// A stretch down or across the window, in pixels.
pub data Span { from: Int, to: Int }

pub fn Span.size(self) -> Int { @to - @from }

pub data Extent { across: Span, down: Span }

// The shortest move that brings a span inside a room. If it's too large, its start is kept in view.
pub fn shift_into(span: Span, room: Span) -> Int {
  claim if span.size() <= room.size() {
    room.from <= span.from + result and span.to + result <= room.to
  }

  claim if room.from <= span.from and span.to <= room.to { result == 0 }

  max(room.from - span.from, min(0, room.to - span.to))
}

// `shift` is how far down the lagoon is moved.
pub data Layout { is_card_high: Bool = false, shift: Int = 0 }

// The card goes at whichever end of the room lets the lagoon move least.
pub fn arrange(family: Span, room: Span, card_height: Size) -> Layout {
  spec top = family.from + result.shift
  spec bottom = family.to + result.shift
  spec card_top = if result.is_card_high { room.from } else { room.to - card_height }

  // So long as there's room for both, the whole family is in it, and the card covers none of it.
  claim if family.size() + card_height <= room.size() {
    room.from <= top and bottom <= room.to and (bottom <= card_top or card_top + card_height <= top)
  }

  // The lagoon stays put if the card has a clear place at either end.
  claim if room.from <= family.from and family.to <= room.to {
    result.shift == 0
      or (family.from - room.from < card_height and room.to - family.to < card_height)
  }

  low = shift_into(family, Span { ..room, to: room.to - card_height })
  high = shift_into(family, Span { ..room, from: room.from + card_height })
  if high.abs() < low.abs() {
    Layout { is_card_high: true, shift: high }
  } else {
    Layout { shift: low }
  }
}

test "the card stays low if it can, goes high if it must, and otherwise the lagoon gives way" {
  room = Span { from: 50, to: 300 }
  expect arrange(Span { from: 140, to: 200 }, room, 80) == Layout {}
  expect arrange(Span { from: 140, to: 240 }, room, 80) == Layout { is_card_high: true }
  expect arrange(Span { from: 100, to: 230 }, room, 80) == Layout { shift: -10 }
  expect arrange(Span { from: 125, to: 240 }, room, 80) == Layout { is_card_high: true, shift: 5 }
  expect arrange(Span { from: 35, to: 90 }, room, 80) == Layout { shift: 15 }
}
