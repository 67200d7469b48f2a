// Spray, ripples and hearts, which each last a moment after something happens.
import browser
import math { pi }
import ../rules/geometry { Vector, direction, xy }
import ./camera { Camera }
import ./pen { Pen, draw_label, fill_circle, noise, placed, stroke_circle }

table Kind | seconds: F64 {
  track    | 0.9
  chip     | 0.6
  droplet  | 0.7
  ripple   | 1.2
  penalty  | 1.8
  heart    | 2.2
}

// Over its life, a particle goes from `start` by `travel`, and slows as it does.
data Particle { kind: Kind, start: Vector, travel: Vector = xy(0, 0), size: F64, age: F64 = 0.0 }

pub type Effects { particles: List<Particle> = [] }

pub fn Effects.new() -> Effects { Effects {} }

pub fn Effects.age(edit self, seconds: F64) {
  for edit particle in @particles { particle.age += seconds }
  @particles.retain(particle => particle.age < particle.kind.seconds)
}

pub fn Effects.leave_track(edit self, point: Vector) {
  @particles.push(Particle { kind: :track, start: point, size: 11 })
}

pub fn Effects.chip_ice(edit self, point: Vector) { @burst(:chip, point, reach: 65.0, size: 4.5) }

pub fn Effects.ripple(edit self, point: Vector) {
  for size in [40.0, 62.0, 88.0] {
    @particles.push(Particle { kind: :ripple, start: point, size })
  }
}

pub fn Effects.splash(edit self, point: Vector) {
  @ripple(point)
  @burst(:droplet, point, reach: 55.0, size: 5.0)
  @particles.push(Particle { kind: :penalty, start: point, size: 24 })
}

pub fn Effects.rejoice(edit self, point: Vector) { @burst(:heart, point, reach: 170.0, size: 13.0) }

fn Effects.burst(edit self, kind: Kind, start: Vector, reach: F64, size: F64) {
  for _ in 0..14 {
    seed = @particles.size
    travel = direction(360.0 * noise(seed, 1)) * (reach * (0.35 + 0.65 * noise(seed, 2)))
    @particles.push(Particle { kind, start, travel, size: size * (0.5 + 0.5 * noise(seed, 3)) })
  }
}

// What a particle is drawn on top of.
pub type Layer = water | ice | penguins

table layer_of(kind: Kind) -> Layer {
  :ripple => :water
  :track  => :ice
  else    => :penguins
}

pub fn Effects.draw(self, pen: Pen, camera: Camera, layer: Layer) {
  for particle in @particles {
    if layer_of(particle.kind) != layer { continue }
    life = particle.age / particle.kind.seconds
    eased = 1.0 - (1.0 - life).powi(3)
    placed(pen, particle.start + particle.travel * eased, -camera.angle(), () => {
      pen.global_alpha = min(1.0, 2.0 * (1.0 - life))
      draw_particle(pen, particle, life, eased)
    })
  }
}

fn draw_particle(pen: Pen, particle: Particle, life: F64, eased: F64) {
  size = particle.size
  match particle.kind {
    :track => fill_circle(pen, xy(0, 0), size * (1.0 - 0.6 * life), "rgb(140 205 245 / 0.12)")
    :chip => fill_circle(pen, xy(0, -20.0 * (life * pi).sin()), size, "#9bdcfa")
    :droplet => fill_circle(pen, xy(0, -11.0 * size * (life * pi).sin()), size, "#e3f8ff")
    :ripple => stroke_circle(pen, xy(0, 0), size * eased, "rgb(255 255 255 / 0.5)", 2.5)
    :penalty => {
      pen.translate(0, -30.0 - 35.0 * eased)
      draw_label(pen, "+1 turn", size, "#d63a33")
    }
    :heart => {
      pen.translate(0, -30.0 - 60.0 * life)
      draw_heart(pen, size)
    }
  }
}

fn draw_heart(pen: Pen, size: F64) {
  pen.scale(size, size)
  pen.begin_path()
  pen.move_to(0, 1)
  pen.bezier_curve_to(-2, -0.4, -0.7, -1.5, 0, -0.5)
  pen.bezier_curve_to(0.7, -1.5, 2, -0.4, 0, 1)
  pen.fill_style = "#ff6b8b"
  pen.fill()
}

test "a splash's penalty outlasts its spray, and then goes too" {
  var effects = Effects()
  effects.splash(xy(100, 100))
  effects.age(1.5)
  expect effects.particles.map(particle => particle.kind) == [:penalty]
  effects.age(0.5)
  expect effects.particles.is_empty()
}
