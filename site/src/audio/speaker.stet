// The device's loudspeaker, behind a port so that tests can listen in.
import browser
import ../rules/arrangement { Tone }
import ./synth

pub port Speaker {
  // Gets ready to play, which browsers allow only after a press. Says whether it can.
  wake() within 1s -> ready | mute

  // `start` is a time from `now`.
  play(tone: Tone, start: F64, seconds: F64)

  // Silences all that's sounding or waiting to.
  hush()

  // How long a sound takes to reach the ear, which is noticeable with wireless headphones.
  delay() -> F64
}

// In seconds. The page keeps time by its own clock, so the glider can fly where there's no sound.
pub fn now() -> F64 { window.performance.now() / 1000.0 }

// `bus` carries all the tones since the last hush. `lead` is how far the page's clock is ahead of
// the sound's.
data Output { context: AudioContext, air: AudioNode, bus: GainNode, lead: F64 = 0.0 }

var output: Output? = none

pub data BrowserSpeaker {}

pub BrowserSpeaker is Speaker {
  fn wake(self) -> Speaker.wake { await open_output() }
  fn play(self, tone: Tone, start: F64, seconds: F64) { schedule(tone, start, seconds) }
  fn hush(self) { replace_bus() }
  fn delay(self) -> F64 { output_delay() }
}

fn open_output() -> Speaker.wake {
  if @output is none and window.supports("AudioContext") {
    context = AudioContext()
    air = synth.open_air(context)
    @output = Output { context, air, bus: new_bus(air) }
  }

  opened = @output else return :mute
  await opened.context.resume() catch _ { return :mute }
  :ready
}

fn new_bus(air: AudioNode) -> GainNode {
  bus = GainNode(air.context)
  bus.connect(air)
  bus
}

fn schedule(tone: Tone, start: F64, seconds: F64) {
  edit opened = @output else return
  if opened.context.state != :running { return }

  // The sound's clock moves in jumps, so following it too closely would make the rhythm uneven.
  audio_time = opened.context.current_time
  if (now() - audio_time - opened.lead).abs() > 0.05 { opened.lead = now() - audio_time }
  synth.play_tone(opened.bus, tone, max(start - opened.lead, audio_time + 0.005), seconds)
}

fn replace_bus() {
  edit opened = @output else return
  opened.bus.gain.set_target_at_time(0, opened.context.current_time, 0.02)
  opened.bus = new_bus(opened.air)
}

fn output_delay() -> F64 {
  context = @output?.context else return 0.0
  if context.supports("outputLatency") { context.output_latency } else { 0.0 }
}
