import math { tau }
import test_tabs { BrowserTab, becomes_true, open_tab }
import ./helpers { opening_notes }

with test_tabs

const rate = 32_000.0

fn downloaded(tab: BrowserTab) -> List<u8> {
  tab.click("Share")
  tab.click("Download the sound")
  if not becomes_true(60s, () => tab.downloads().size == 1) { panic("nothing was downloaded") }
  tab.downloads()[0].body
}

fn samples_of(wav: [u8]) -> List<F64> {
  List.filled_by((wav.size - 44) / 2, i => {
    F64(i16.wrap(wav.le16(44 + 2 * i) else panic("cut short"))) / 32_767.0
  })
}

// How strongly one frequency sounds, for 0.15 seconds from a time.
fn strength(samples: [F64], seconds: F64, hertz: F64) -> F64 {
  start = (seconds * rate).to_int() else panic("not a time")
  var sine = 0.0, cosine = 0.0
  for i in 0..4800 {
    angle = tau * hertz * F64(i) / rate
    sine += samples[start + i] * angle.sin()
    cosine += samples[start + i] * angle.cos()
  }

  sine.hypot(cosine) / 2400.0
}

fn hertz_of(number: Int) -> F64 { 440.0 * 2.0.pow(F64(number - 69) / 12.0) }

// The MIDI number of the strongest note from A3 up to `top`.
fn heard_at(samples: [F64], seconds: F64, top: Int) -> Int? {
  List.filled_by(top - 56, i => 57 + i).max_by(number => {
    (1000.0 * strength(samples, seconds, hertz_of(number))).to_int_clamped(0, 1000)
  })
}

test "the melody is heard in tune and on time, above its chords, and doesn't clip" {
  set_time_limit(120s)
  tab = open_tab("/")
  tab.click(each("La la", "Flute", "Music box"))
  samples = samples_of(downloaded(tab))
  for (slot, number, _) in opening_notes {
    expect heard_at(samples, F64(slot) * 30.0 / 104.0 + 0.07, max(72, number + 2)) == number
  }

  expect samples.any(it => it.abs() > 0.3) and samples.all(it => it.abs() < 0.98)
}

test "the sound file says what it holds, and each note lasts as long as it's written" {
  set_time_limit(120s)
  tab = open_tab("/")
  tab.click("Flute")
  tab.click("Play the chords")
  tab.type("Tempo", "60")
  wav = downloaded(tab)

  // One channel of 16-bit samples, for eight bars of four seconds and a second and a half of echo.
  expect wav[..4] == "RIFF".bytes and wav[8..16] == "WAVEfmt ".bytes and wav[36..40] == "data".bytes
  expect [20, 22, 32, 34].map(at => wav.le16(at)) == [1, 1, 2, 16]
  expect [4, 16, 24, 28, 40].map(at => wav.le32(at)) == [2_144_036, 16, 32_000, 64_000, 2_144_000]
  expect wav.size == 2_144_044

  samples = samples_of(wav)
  for (slot, number, slots) in opening_notes {
    end = F64(slot + slots) / 2.0
    expect strength(samples, end - 0.22, hertz_of(number)) > 0.06

    // Only its echo is left. No note in this tune is followed by the same pitch.
    expect strength(samples, end + 0.3, hertz_of(number)) < 0.04
  }
}
