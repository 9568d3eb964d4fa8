import math { tau }
import test_tabs { becomes_true, open_tab }

with test_tabs

const rate = 32_000.0

fn samples_of(wav: [u8]) -> List<F64> {
  List.filled_by((wav.size - 44) / 2, i => {
    F64(i16.wrap(wav.le16(44 + 2 * i) else panic("cut short"))) / 32_767.0
  })
}

// How strongly one frequency sounds, for 0.15 seconds from a time.
fn strength(samples: [F64], seconds: F64, hertz: F64) -> F64 {
  start = (seconds * rate).to_int() else panic("not a time")
  var sine = 0.0, cosine = 0.0
  for i in 0..4800 {
    angle = tau * hertz * F64(i) / rate
    sine += samples[start + i] * angle.sin()
    cosine += samples[start + i] * angle.cos()
  }

  sine.hypot(cosine) / 2400.0
}

// The MIDI number of the strongest note from A3 to C5.
fn heard_at(samples: [F64], seconds: F64) -> Int? {
  List.filled_by(16, i => 57 + i).max_by(number => {
    (1000.0 * strength(samples, seconds, 440.0 * 2.0.pow(F64(number - 69) / 12.0))).to_int_clamped(
      0,
      1000,
    )
  })
}

test "the melody is heard in tune and on time, above its chords, and doesn't clip" {
  set_time_limit(120s)
  tab = open_tab("/")
  tab.click(each("La la", "Flute", "Music box"))
  tab.click("Share")
  tab.click("Download the sound")
  expect becomes_true(60s, () => tab.downloads().size == 1)
  samples = samples_of(tab.downloads()[0].body)
  for (slot, number) in [
    (0, 60), (2, 64), (3, 65), (4, 67), (6, 69), (8, 67), (10, 64), (12, 62), (56, 60),
  ] {
    expect heard_at(samples, F64(slot) * 30.0 / 104.0 + 0.07) == number
  }

  expect samples.any(it => it.abs() > 0.3) and samples.all(it => it.abs() < 0.98)
}
