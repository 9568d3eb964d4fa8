// Builds every sound from oscillators. Nothing is sampled.
import browser
import ../rules/arrangement { Part, Tone }
import ../rules/pitch { frequency }

// Times are in seconds. A tone rises to `level`, and then sinks toward `sustain` times that. Its
// filter moves from one multiple of its frequency to another.
data Patch {
  level: F64,
  attack: F64 = 0.005,
  decay: F64 = 0.5,
  sustain: F64 = 0.0,
  release: F64 = 0.04,
  brightness: (F64, F64),
  vibrato_cents: F64 = 0.0,
  pan: F64 = 0.0,
}

table patch_for(part: Part) -> Patch {
  :melody(:voice)     => Patch { level: 0.42, attack: 0.04, sustain: 0.8, brightness: (1.2, 12.0), vibrato_cents: 20.0 }
  :melody(:flute)     => Patch { level: 0.3, attack: 0.05, sustain: 0.85, brightness: (8.0, 4.0), vibrato_cents: 10.0 }
  :melody(:music_box) => Patch { level: 0.46, release: 0.25, brightness: (16.0, 5.0) }
  :harp               => Patch { level: 0.11, decay: 0.35, release: 0.25, brightness: (10.0, 2.5), pan: -0.35 }
  :strings            => Patch { level: 0.035, attack: 0.35, sustain: 0.9, release: 0.15, brightness: (2.0, 5.0), vibrato_cents: 6.0, pan: 0.35 }
  :bass               => Patch { level: 0.17, attack: 0.012, sustain: 0.3, release: 0.07, brightness: (7.0, 3.5) }
}

fn harmonics(part: Part, hertz: F64) -> List<F64> {
  match part {
    :melody(:voice) => List.filled_by(20, i => vowel_gain(F64(i + 1) * hertz) / F64(i + 1))
    :melody(:flute) => [1.0, 0.3, 0.14, 0.04, 0.02]
    :melody(:music_box) => [1.0, 0.12, 0.0, 0.4, 0.0, 0.0, 0.0, 0.08, 0.0, 0.14]
    :harp | :bass => [1.0, 0.55, 0.3, 0.14, 0.08, 0.05, 0.03]
    :strings => List.filled_by(10, i => 1.0 / F64(i + 1))
  }
}

// A mouth that sings "ah" has these resonances: a frequency, a width and a strength for each.
const formants = [
  (250.0, 250.0, 0.55), (720.0, 130.0, 1.0), (1120.0, 140.0, 0.65), (2800.0, 260.0, 0.4),
]

fn vowel_gain(hertz: F64) -> F64 {
  formants.sum(
    ((center, width, strength)) => strength / (1.0 + ((hertz - center) / width).pow(2.0))
  )
}

pub fn play_tone(output: AudioNode, tone: Tone, start: F64, seconds: F64) {
  context = output.context
  patch = patch_for(tone.part)
  hertz = frequency(tone.pitch)

  // Letting go a little early keeps two notes on one pitch apart.
  end = start + max(seconds - 0.04, patch.attack)
  silent = end + 7.0 * patch.release

  wave = PeriodicWave(context, imag: [0.0] + harmonics(tone.part, hertz))
  source = OscillatorNode(context, frequency: hertz, periodic_wave: wave)
  if patch.vibrato_cents > 0.0 { add_vibrato(source, patch.vibrato_cents, start, silent) }

  filter =
    BiquadFilterNode(context, type: :lowpass, frequency: min(hertz * patch.brightness.0, 8000.0))
  filter.frequency.set_target_at_time(
    min(hertz * patch.brightness.1, 8000.0),
    start + patch.attack / 2.0,
    0.1,
  )

  volume = GainNode(context, gain: 0)
  volume.gain.set_value_at_time(0, start)
  volume.gain.linear_ramp_to_value_at_time(patch.level, start + patch.attack)
  volume.gain.set_target_at_time(patch.level * patch.sustain, start + patch.attack, patch.decay)
  volume.gain.set_target_at_time(0, end, patch.release)

  chain([source, filter, volume, StereoPannerNode(context, pan: patch.pan), output])
  source.start(start)
  source.stop(silent)
}

// It creeps in, as a singer's does, so short notes stay plain.
fn add_vibrato(source: OscillatorNode, cents: F64, start: F64, end: F64) {
  wobble = OscillatorNode(source.context, frequency: 5.3)
  depth = GainNode(source.context, gain: 0)
  depth.gain.set_target_at_time(cents, start + 0.2, 0.25)
  wobble.connect(depth)
  depth.connect(source.detune)
  wobble.start(start)
  wobble.stop(end)
}

// Returns the node to play into, which adds a valley's echo.
pub fn open_air(context: BaseAudioContext) -> AudioNode {
  input = GainNode(context, gain: 0.7)
  chain([input, context.destination])
  chain([
    input,
    ConvolverNode(context, buffer: echo(context)),
    GainNode(context, gain: 0.5),
    context.destination,
  ])
  input
}

// Noise that dies away, and is different in each ear.
fn echo(context: BaseAudioContext) -> AudioBuffer {
  buffer = context.create_buffer(2, 1.8 * context.sample_rate, context.sample_rate)
  length = buffer.length
  var noise = 1
  for channel in 0..2 {
    var samples = List<F32>()
    for i in 0..length {
      noise = noise * 48_271 % 2_147_483_647
      fade = (1.0 - F64(i) / F64(length)).pow(4.0)
      samples.push(F32((F64(noise % 2001) / 1000.0 - 1.0) * fade))
    }

    buffer.copy_to_channel(samples, channel)
  }

  buffer
}

fn chain(nodes: [AudioNode]) {
  for i in 1..nodes.size { nodes[i - 1].connect(nodes[i]) }
}
