import test_tabs { BrowserTab, css, open_tab, wait }
import ./audio/speaker { Speaker }
import ./helpers {
  bar_button, copy_bar, drag_through, opening_notes, point, press_all, press_through, sky,
}
import ./rules/arrangement { Tone }
import ./rules/pitch { midi_number, pitch_name }

with test_tabs, Speaker = FakeSpeaker {}

type FakeSpeaker {}

FakeSpeaker is Speaker {
  fn wake(self) -> Speaker.wake { :ready }
  fn play(self, _tone: Tone, _start: F64, _seconds: F64) {}
  fn hush(self) {}
  fn delay(self) -> F64 { 0.0 }
}

fn sung() -> Text {
  tones = Speaker.play.calls.map(call => call.args.tone)
  tones.filter(it => it.part is :melody(_)).map(it => pitch_name(it.pitch)).join(" ")
}

// At this tempo a slot takes a quarter of a second, and the loop takes 16 seconds.
fn at_120() -> BrowserTab {
  tab = open_tab("/")
  tab.set_frame_rate(20)
  tab.type("Tempo", "120")
  tab
}

test "the tune is played in its rhythm, round and round" {
  tab = at_120()
  expect tab.texts(css("#tempo")) == ["120 bpm"]
  tab.click("Play the chords")
  tab.click("Flute")
  tab.click("Play")
  wait(16s)
  expect sung().starts_with("C4 E4 F4 G4 A4 G4 E4 D4 E4") and sung().ends_with("E4 D4 C4 C4")
  played = Speaker.play.calls.map(call => call.args)
  expect played.size == 33 and played.all(it => it.tone.part == :melody(:flute))
  starts = [1, 2, 3, 8, 32].map(i => (played[i].start - played[0].start).to_fixed(2))
  expect starts == ["0.50", "0.75", "1.00", "4.00", "16.00"]
  expect [0, 1, 7].map(i => played[i].seconds) == [0.5, 0.25, 0.75]
  for i, (slot, number, slots) in opening_notes {
    expect (played[i].start - played[0].start).to_fixed(2) == (F64(slot) / 4.0).to_fixed(2)
    expect midi_number(played[i].tone.pitch) == number and played[i].seconds == F64(slots) / 4.0
  }
}

test "the glider flies along the line, over the note that's sounding" {
  tab = at_120()
  tab.click("Play")
  wait(14.7s)
  expect tab.attribute(css(".bead.sounding"), "transform") == "translate(1190 286)"

  // It's between slots 58 and 59, where the line is level at a height of 170.
  place = tab.attribute(css("#glider"), "transform") else ""
  expect "translate(1230" < place < "translate(1250" and place.ends_with(" 288.7)")
}

test "Stop silences it, and Play starts again from the top" {
  tab = at_120()
  tab.click("Play")
  wait(1s)
  hushes = Speaker.hush.calls.size
  tab.click("Stop")
  wait(5s)
  expect Speaker.hush.calls.size == hushes + 1 and tab.count(css(".sounding")) == 0
  tab.click("Play")
  wait(100ms)
  expect sung() == "C4 E4 F4 G4 C4"
}

test "a stretch that's redrawn in flight is heard on the same lap" {
  tab = at_120()
  tab.click("Play")
  drag_through(tab, [(16, "A4"), (23, "A4")])
  wait(5.5s)
  expect sung() == "C4 E4 F4 G4 A4 G4 E4 D4 A4 A4"
}

test "a bar that's copied in flight is heard on the same lap, over its chord" {
  tab = at_120()
  tab.click("Play")
  wait(1s)
  copy_bar(tab, 1, 3)
  wait(4.5s)
  expect sung() == "C4 E4 F4 G4 A4 G4 E4 D4 C4 E4 F4 G4 A4"
  bass = Speaker.play.calls.map(call => call.args.tone).filter(it => it.part == :bass)
  expect bass.map(it => pitch_name(it.pitch)).join(" ") == "C2 G2 G2 D3 C2 G2"
}

test "touching a note sounds it" {
  press_through(at_120(), [(37, "E5")])
  wait(100ms)
  expect sung() == "E5"
}

test "a note sounds on the chosen instrument when it's chosen, and at each new row" {
  tab = at_120()
  tab.click("Flute")
  tab.click("Note")
  drag_through(tab, [(8, "A3")])
  expect sung() == "G4"
  press_through(tab, [(8, "A3"), (8, "B3"), (12, "B3")])
  expect sung() == "G4 G4 A4"

  // C5 would be refused, and is still heard.
  for row in ["C4", "D4", "C4"] { point(tab, 12, row) }
  tab.pointer_up()
  drag_through(tab, [(15, "G4")])
  wait(1s)
  expect sung() == "G4 G4 A4 B4 C5 B4"
  expect Speaker.play.calls.all(
    it => it.args.tone.part == :melody(:flute) and it.args.seconds < 0.5
  )
}

test "the keys sound a note too, but not again where it has stopped" {
  tab = at_120()
  tab.focus(sky)
  press_all(tab, "t enter down down down enter x")
  expect sung() == "C4 B3 A3 A3"
}

test "while the tune plays, touch-ups are heard in the loop and nowhere else" {
  tab = at_120()
  tab.click("Note")
  tab.click("Play")
  drag_through(tab, [(8, "G4"), (8, "A4")])
  tab.click("Split")
  press_through(tab, [(10, "E4"), (10, "F4")])
  wait(3s)
  expect sung() == "C4 E4 F4 G4 A4 A4 A4 F4 D4"
}

test "a browser with no sound says so" {
  tab = at_120()
  Speaker.wake.answer_next(:mute)
  tab.click("Play")
  expect tab.has_text(css(".toast"), "flies in silence")
}

test "pressing a bar of the staff plays from there" {
  tab = at_120()
  tab.click(bar_button(7))
  wait(100ms)
  tab.click(bar_button(6))
  wait(100ms)
  expect sung() == "B4 C5"
  expect tab.attribute(css(".symbol.current"), "transform") == "translate(870)"
}

test "each hill's chord is played beneath its bar" {
  tab = at_120()
  tab.click("Play")
  wait(15.7s)
  tones = Speaker.play.calls.map(call => call.args.tone)
  bass = tones.filter(it => it.part == :bass).map(it => pitch_name(it.pitch))
  expect bass.join(" ") == "C2 G2 G2 D3 A2 E3 F2 C3 C2 G2 F2 C3 G2 D3 C2 G2"
  strings = tones.filter(it => it.part == :strings).map(it => pitch_name(it.pitch))
  expect strings[..6].join(" ") == "E3 G3 C4 D3 G3 B3"
}

test "the canyon swings its eighths" {
  tab = at_120()
  tab.click("Canyon")
  tab.click("Play the chords")
  tab.click("Play")
  wait(1s)
  starts = Speaker.play.calls.map(call => call.args.start)
  expect starts.map(it => (it - starts[0]).to_fixed(2)) == ["0.00", "0.50", "0.83", "1.00"]
}
