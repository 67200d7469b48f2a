// Sounds, which are made as they're needed from tones and noise.
import browser
import random
import storage
import ./unsaved

live muting = storage.slot("is_muted", false, shows_notice: false)
pub live is_on = not @muting.value

// A browser allows sound only after a click or a key press, so this is made for the first one.
var audio: AudioContext? = none

pub fn toggle() {
  @muting.set(@is_on)
  unsaved.report(:sound, @muting.has_failed)
}

// A lighter penguin has a higher voice.
pub fn launch(mass: F64) {
  pitch = 15000.0 / mass.sqrt()
  tone(pitch, pitch * 1.7, 0.22, volume: 0.12)
  hiss(1200, 3200, 0.6, volume: 0.14)
}

pub fn crunch() {
  tone(170, 55, 0.25, volume: 0.35)
  hiss(3000, 900, 0.2, volume: 0.3)
}

pub fn bump() {
  tone(260, 150, 0.14, volume: 0.3)
  tone(620, 880, 0.14, volume: 0.1, delay: 0.08)
}

pub fn splash() {
  tone(420, 110, 0.18, volume: 0.2)
  hiss(2200, 350, 0.7, volume: 0.45)
}

pub fn hop() { tone(300, 700, 0.14, volume: 0.14) }

pub fn fanfare() {
  for i, pitch in [523.25, 659.25, 783.99, 1046.5] {
    tone(pitch, pitch, 0.7, volume: 0.14, delay: 0.25 + 0.11 * F64(i))
  }
}

fn open_audio() -> AudioContext? {
  if not @is_on { return none }
  if @audio is none and window.supports("AudioContext") { @audio = AudioContext() }
  @audio
}

// A note that glides between two pitches.
fn tone(from: F64, to: F64, seconds: F64, volume: F64, delay: F64 = 0.0) {
  context = open_audio() else return
  start = context.current_time + delay
  voice = OscillatorNode(context, type: :triangle)
  glide(voice.frequency, from, to, start, seconds)
  voice.connect(fade_out(context, volume, start, seconds))
  voice.start(start)
  voice.stop(start + seconds)
}

// Noise, through a filter that glides between two pitches.
fn hiss(from: F64, to: F64, seconds: F64, volume: F64) {
  context = open_audio() else return
  start = context.current_time
  source = AudioBufferSourceNode(context, buffer: white_noise(context))
  filter = BiquadFilterNode(context, type: :bandpass)
  glide(filter.frequency, from, to, start, seconds)
  source.connect(filter)
  filter.connect(fade_out(context, volume, start, seconds))
  source.start(start)
  source.stop(start + seconds)
}

// The noise lasts for a second, which is longer than any hiss.
const noise_samples = 22050

var noise: AudioBuffer? = none

fn white_noise(context: AudioContext) -> AudioBuffer {
  if @noise is some(made) { return made }
  var rng = random.new(1)
  buffer = context.create_buffer(1, noise_samples, noise_samples)
  buffer.copy_to_channel(List.filled_by(noise_samples, _ => F32(rng.float() * 2.0 - 1.0)), 0)
  @noise = buffer
  buffer
}

fn fade_out(context: AudioContext, volume: F64, start: F64, seconds: F64) -> GainNode {
  fader = GainNode(context)
  glide(fader.gain, volume, 0.001, start, seconds)
  fader.connect(context.destination)
  fader
}

fn glide(setting: AudioParam, from: F64, to: F64, start: F64, seconds: F64) {
  setting.set_value_at_time(from, start)
  setting.exponential_ramp_to_value_at_time(to, start + seconds)
}
