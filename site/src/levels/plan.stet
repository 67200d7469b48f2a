// How a level is laid out. It's all in whole numbers, so that it can be edited, compared and sent.
import random
import ../rules/contact { Rock }
import ../rules/family { Member, Penguin, Perch }
import ../rules/floe { Floe }
import ../rules/game { Game }
import ../rules/geometry { Outline, Segment, Vector, direction, xy }
import ../rules/lagoon { Current, Lagoon, east_shore, south_shore }

pub table Sky | title: Str {
  day         | "Morning"
  dusk        | "Dusk"
  night       | "Aurora"
}

// The eight sides of a floe, clockwise from the east.
pub type Compass = e | se | s | sw | w | nw | n | ne

// A piece's center stays in the lagoon, where it can be reached.
pub type Across = Int where 0 <= it <= east_shore
pub type Down = Int where 0 <= it <= south_shore

pub const fewest_floes = 2
pub const most_floes = 8
pub const most_rocks = 4
pub const fewest_penguins = 2

pub fn is_floe_size(width: Int, height: Int) -> Bool {
  160 <= width <= 380 and 160 <= height <= 360 and 2 * max(width, height) <= 3 * min(width, height)
}

// `ridges` has a place for each side, in the order of the Compass.
pub data Plate { x: Across, y: Down, width: Int, height: Int, ridges: [Bool; 8] = [false; 8] }
  where is_floe_size(width, height)

// The twelve have rocks of these sizes, and the editor can't resize one.
pub data Boulder { x: Across, y: Down, radius: Int where 36 <= it <= 44 }

// `x` and `y` are measured from the floe's center. In a draft a penguin may be off the ice, and
// then they're measured from the lagoon's corner.
pub data Stand { member: Member, floe: Int?, x: Int, y: Int }

pub data Plan {
  sky: Sky,
  plates: List<Plate>,
  rocks: List<Boulder> = [],
  has_current: Bool = false,
  penguins: List<Stand>,
}
  where fewest_floes <= plates.size <= most_floes,
    rocks.size <= most_rocks,
    fewest_penguins <= penguins.size,
    Member.all.all(member => penguins.count(stand => stand.member == member) <= 1),
    penguins.all(stand => 0 <= (stand.floe else 0) < plates.size)

// Each has its position in the plan's list of that kind.
pub type Piece = floe(Int) | rock(Int) | penguin(Int)

const ridge_inset = 11.0

// An uneven octagon. Its corners are on an ellipse, which keeps it convex.
pub fn Plate.floe(self) -> Floe {
  var rng = random.new(@width * 1000 + @height)
  half_size = at(@width, @height) / 2.0
  corners = List.filled_by(8, i => direction(F64(45 * i - 22 + rng.between(-11, 11))) * half_size)
  crests = @ridged_sides()
    .map(side => Segment { from: inland(corners[side]), to: inland(corners[(side + 1) % 8]) })

  Floe(at(@x, @y), Outline(corners), crests)
}

// These go clockwise from a gap, so that an unbroken ridge is listed from one end to the other.
fn Plate.ridged_sides(self) -> List<Int> {
  gap = @ridges.find(false) else 0
  List.filled_by(8, i => (gap + i) % 8).filter(side => @ridges[side])
}

fn inland(corner: Vector) -> Vector { corner - corner.normalize_or_zero() * ridge_inset }

pub fn at(x: Int, y: Int) -> Vector { xy(F64(x), F64(y)) }

const current = Current {
  path: Segment { from: at(0, south_shore / 2), to: at(east_shore, south_shore / 2) },
  reach: 90,
}

pub fn Plan.lagoon(self) -> Lagoon {
  Lagoon {
    floes: @plates.map(plate => plate.floe()),
    rocks: @rocks.map(rock => Rock { center: at(rock.x, rock.y), radius: F64(rock.radius) }),
    currents: if @has_current { [current] } else { [] },
  }
}

pub fn Plan.pieces(self) -> List<Piece> {
  List.filled_by(@plates.size, i => Piece.floe(i))
    + List.filled_by(@rocks.size, i => Piece.rock(i))
    + List.filled_by(@penguins.size, i => Piece.penguin(i))
}

// This is measured from the lagoon's corner. A link may put a penguin any distance from its floe,
// so the two are added as vectors, which can't overflow.
pub fn Plan.point_of(self, piece: Piece) -> Vector {
  match piece {
    :floe(i) => at(@plates[i].x, @plates[i].y)
    :rock(i) => at(@rocks[i].x, @rocks[i].y)
    :penguin(i) => {
      Stand { floe, x, y, .. } = @penguins[i]
      if floe is some(under) { at(@plates[under].x, @plates[under].y) + at(x, y) } else { at(x, y) }
    }
  }
}

pub fn Plan.place_of(self, piece: Piece) -> (Int, Int) {
  point = @point_of(piece)
  (point.x.to_int_clamped(), point.y.to_int_clamped())
}

// Everyone has to be on a floe.
pub fn Plan.start(self) -> Game {
  Game(
    @lagoon(),
    @penguins.map(stand => Penguin {
      member: stand.member,
      perch: Perch { floe: stand.floe else panic("off the ice"), spot: at(stand.x, stand.y) },
    }),
  )
}
