import ../rules/family { Member }
import ./level { aim, penguin, plate, rock }
import ./made { Made }
import ./plan { Compass, Plan }
import ./samples { boat, largest, ridgeless, twin }

test "a level comes back from its code" {
  design = each(twin, ridgeless, boat)
  expect design_in(code_of(design)) == design
}

test "a link that this version has sent still opens" {
  sent = "Fxq09oRsLT5t2XB2fERUd2luAYXoOR1CiFGziOPwogT4UYut-LImywAYMgDAxlIBFBhQwOaIwLLFAGCiBU8-_26LrfiymPtIAAAAAAAAAAAY8BmGARlyARkOAUgBAQAAAAAAARlAARnuAhlAARlUAaEDgxZdiMr4ABhOCQ"
  expect design_in(sent) == twin
}

// Replaces some bytes of a level, and gives it a good checksum.
fn forged(design: Design, part: [u8], change: [u8]) -> Text {
  expect bytes.encode(design).contains(part)
  sealed(bytes.encode(design).replace(part, change))
}

test "a code whose level breaks a limit holds none, even with a good checksum" {
  // A floe's width of 270 is written as 25, 14, 1.
  expect design_in(forged(twin, [25, 14, 1], [25, 104, 1])).map(it => it.plan.plates[0].width)
    == 360
  expect design_in(forged(twin, [25, 14, 1], [25, 105, 1])) is none
  expect design_in(forged(twin, "Twin", "Tw n"))?.title == "Tw n"
  expect design_in(forged(twin, "Twin", "    ")) is none
}

// From 2^32 - 1 up to 2^64 - 1, in the format's own spelling, and then the same below zero.
fn huge_numbers() -> List<List<u8>> {
  sizes = ["ffffffff", "00000000000020", "00ffffffffffff7f", "ffffffffffffff7f", "ffffffffffffffff"]
  sizes.flat_map(size => {
    digits = codec.from_hex(size) else panic("it's hex")
    [23, 55].map(kind => concat([[u8(kind + digits.size)], digits]))
  })
}

test "a code with a huge number in place of any part holds no level, even with a good checksum" {
  set_time_limit(120s)
  body = bytes.encode(each(twin, largest))
  for number in huge_numbers() {
    for at in 0..body.size {
      for end in at + 1..=min(at + 3, body.size) {
        design = design_in(sealed(concat([body[..at], number, body[end..]]))) else continue
        expect Made.checked(design) is none
      }
    }
  }
}

test "a code that's cut short, added to or changed anywhere holds no level" {
  code = code_of(boat)
  for at in 0..code.size {
    expect design_in(code[..at]) is none and design_in(code[..at] + "A" + code[at..]) is none
    for other in ["A", "z", "5", "-", " ", "é"] {
      expect other == code[at..at + 1] or design_in(code[..at] + other + code[at + 1..]) is none
    }
  }
}

test "the largest level takes under 700 of a link's 2,000 characters" {
  longest = Design {
    title: "🐧".repeat(24),
    plan: Plan {
      sky: :night,
      plates: List.filled(8, plate(1200, 680, 380, 360, Compass.all)),
      rocks: List.filled(4, rock(1200, 680, 44)),
      has_current: true,
      penguins: Member.all.map(member => penguin(member, 7, -190, -190)),
    },
    par: 20,
    hints: List.filled(20, aim(4, 359, 10)),
  }

  expect code_of(longest).size < 700
}
