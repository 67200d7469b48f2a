// One penguin, in each of its poses. These draw around the origin.
import browser
import ../rules/family { Member }
import ../rules/geometry { xy }
import ./pen { Pen, fill_oval, fill_shape, placed, stroke, stroke_line }

const black = "#1b2740"
const chick_gray = "#8792a8"
const orange = "#ff9d2e"

pub table scarf_color(member: Member) -> Literal {
  :mabel => "#f0485e"
  :bruno => "#22b573"
  :otto  => "#9b6bf2"
  :pip   => "#ffc226"
  :dot   => "#ff7ac2"
}

table stature(member: Member) -> F64 {
  :bruno          => 1.25
  :mabel or :otto => 1.08
  :pip or :dot    => 0.88
}

fn is_chick(member: Member) -> Bool { member is :pip | :dot }

fn coat_color(member: Member) -> Str {
  if is_chick(member) { chick_gray } else { black }
}

// `gaze` is from -1 for left to 1 for right, and `flap` is how far the flippers are raised.
pub data Pose { gaze: F64 = 0.0, flap: F64 = 0.0, is_blinking: Bool = false }

pub fn draw_upright(pen: Pen, member: Member, pose: Pose) {
  pen.save()
  pen.scale(stature(member), stature(member))
  for side in [-1.0, 1.0] {
    fill_oval(pen, side * 7.0, 9, 6, 3, orange)
    placed(
      pen,
      xy(side * 12.0, -18),
      -side * (0.3 + pose.flap),
      () => fill_oval(pen, 0, 10, 4, 12, coat_color(member)),
    )
  }

  fill_oval(pen, 0, -10, 16, 19, coat_color(member))
  fill_oval(
    pen,
    pose.gaze * 2.0,
    -7,
    11.5,
    14.5,
    if is_chick(member) { "#dfe4ee" } else { "#fbfdff" },
  )
  draw_head(pen, member, pose)
  stroke_line(pen, [xy(7, -18), xy(10.0 + pose.flap * 3.0, -8)], scarf_color(member), 5)
  pen.restore()
}

pub fn draw_head(pen: Pen, member: Member, pose: Pose) {
  face = pose.gaze * 3.0
  fill_oval(pen, 0, -30, 13, 12.5, black)
  if is_chick(member) {
    stroke_line(pen, [xy(-3, -46), xy(0, -41), xy(3, -47)], black, 2)
  }

  for side in [-1.0, 1.0] { fill_oval(pen, face + side * 4.3, -28.5, 5.6, 7, "#fff") }
  for side in [-1.0, 1.0] {
    fill_oval(
      pen,
      face * 1.3 + side * 4.5,
      -30.5,
      1.8,
      if pose.is_blinking { 0.4 } else { 2.1 },
      black,
    )
    fill_oval(pen, face + side * 7.0, -26, 2, 1.4, "#ffc1c1")
  }

  beak = face * 1.4
  fill_shape(pen, [xy(beak - 3.4, -27.5), xy(beak + 3.4, -27.5), xy(beak * 1.4, -22.5)], orange)
  pen.begin_path()
  pen.move_to(-11.5, -21)
  pen.quadratic_curve_to(0, -15, 11.5, -21)
  stroke(pen, scarf_color(member), 5)
}

// Seen from above, with its beak along the x axis. `flutter` swings between -1 and 1.
pub fn draw_prone(pen: Pen, member: Member, flutter: F64) {
  pen.save()
  pen.scale(stature(member), stature(member))
  for side in [-1.0, 1.0] {
    fill_oval(pen, -30, side * (5.0 + flutter), 6, 3, orange)
    fill_oval(
      pen,
      -8,
      side * 15.0,
      12,
      3.8,
      coat_color(member),
      tilt: -side * (0.7 + 0.2 * flutter),
    )
  }

  fill_oval(pen, -7, 0, 21, 14, "#fbfdff")
  fill_oval(pen, -8, 0, 22, 12, coat_color(member))
  fill_shape(pen, [xy(19, -3.5), xy(28, 0), xy(19, 3.5)], orange)
  fill_oval(pen, 12, 0, 10, 9.5, black)
  for side in [-1.0, 1.0] {
    fill_oval(pen, 15, side * 5.5, 3.6, 2.6, "#fff")
    fill_oval(pen, 16, side * 5.3, 1.4, 1.4, black)
  }

  stroke_line(pen, [xy(4, -10), xy(3, 0), xy(4, 10)], scarf_color(member), 5)
  stroke_line(
    pen,
    [xy(3, 0), xy(-8, 2.5 * flutter), xy(-19, -4.0 * flutter)],
    scarf_color(member),
    4.5,
  )
  pen.restore()
}
