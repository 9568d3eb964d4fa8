import test_tabs { css, open_tab }
import ./helpers { bars, melody, opening_melody, pinned, press_all, sky, with_note_tool, written }

with test_tabs

test "a phrase can be drawn and pinned with keys alone" {
  tab = open_tab("/")
  tab.click("Clear")
  tab.focus(sky)
  press_all(tab, "enter right right right right down down right right right right enter")
  expect written(tab, 1) == "half G4, half E4"
  press_all(tab, "p left enter enter")
  expect pinned(tab) == "E"
  expect tab.texts(css("#whereabouts")) == ["Pen up. Bar 1, beat 4: pinned half E4"]
}

test "a note can be moved with keys alone, as far as the foot of the range" {
  tab = with_note_tool()
  tab.focus(sky)
  press_all(tab, "enter up enter")
  expect written(tab, 1).starts_with("quarter D4, eighth E4") and pinned(tab) == "D"
  press_all(tab, "enter down down down down down enter")
  expect written(tab, 1).starts_with("quarter A3, eighth E4")
  press_all(tab, "enter up escape")
  expect written(tab, 1).starts_with("quarter A3, eighth E4")
  press_all(tab, "ctrl+z ctrl+z")
  expect melody(tab) == opening_melody and pinned(tab) == "" and tab.is_disabled("Undo")
}

test "each arrow moves a held note one row, wherever the pen was and however far it's pushed" {
  tab = with_note_tool()
  tab.focus(sky)
  press_all(tab, each("up ", "down ").repeat(7) + "enter")
  for (name, row) in [
    ("up", "D"), ("down", "C"), ("down", "B"), ("down", "A"), ("down", "A"), ("right", "A"),
    ("right", "A"), ("up", "B"),
  ] {
    tab.press(name)
    expect melody(tab) == row + opening_melody[1..]
  }
}

test "leaving the sky or pressing Undo drops a move, and undoes nothing else" {
  tab = with_note_tool()
  tab.focus(sky)
  press_all(tab, "enter up enter enter up")
  expect pinned(tab) == "E"
  tab.press(each("tab", "ctrl+z"))
  expect pinned(tab) == "D"
}

test "a screen reader hears the chosen note as it changes" {
  tab = open_tab("/")
  tab.focus(sky)
  for (keys, heard) in [
    ("t right enter", "Chosen. Bar 1, beat 1: quarter C4"),
    ("up", "Chosen. Bar 1, beat 1: pinned quarter D4"),
    ("up up up up", "A move to quarter A4 would leap more than a fifth."),
    ("down enter", "Chosen. Bar 1, beat 1: pinned quarter G4"),
    ("j", "Chosen. Bar 1, beat 1: pinned dotted quarter G4"),
    ("x", "Chosen. Bar 1, beat 1: pinned quarter G4"),
    ("x", "Chosen. Bar 1, beat 1: pinned eighth G4"),
  ] {
    press_all(tab, keys)
    expect tab.texts(css("#choice[role=status]")) == [heard]
  }
}

test "a held key splits or joins just once" {
  tab = with_note_tool()
  tab.focus(sky)
  (slot, target, name) =
    each((36, sky, "x"), (36, "Split", "enter"), (0, sky, "j"), (0, "Join", "enter"))
  press_all(tab, "right ".repeat(slot) + "enter enter")
  tab.focus(target)
  tab.key_down(name)
  for _ in 0..3 { tab.key_repeat(name) }
  tab.key_up(name)
  tab.click("Undo")
  expect melody(tab) == opening_melody and tab.is_disabled("Undo")
}

test "the hints tell Note from Bend, and the help lists its keys" {
  tab = with_note_tool()
  expect tab.has_text(css(".hint"), "Unlike Bend, this moves no other.")
  tab.click("Bend")
  expect tab.has_text(css(".hint"), "the notes nearby are refitted")
  tab.click("How it works")
  listed = tab.texts(css("dialog dl")).join("").replace(" ", "")
  for row in ["NoteT", "SplitthechosennoteX", "JoinittothenextJ"] { expect listed.contains(row) }
}

test "leaving the sky or pressing Undo drops a stroke, and undoes nothing else" {
  tab = open_tab("/")
  tab.click("Clear")
  tab.focus(sky)
  press_all(tab, "enter right right")
  expect melody(tab) == "G"
  tab.press(each("tab", "ctrl+z"))
  expect melody(tab) == ""
}

test "the shortcuts vary, undo and redo" {
  tab = open_tab("/")
  tab.press(each("n", "s"))
  changed = melody(tab)
  tab.press("ctrl+z")
  expect changed != opening_melody and melody(tab) == opening_melody
  tab.press("ctrl+shift+z")
  expect melody(tab) == changed
}

test "Space plays even after a button was clicked, but a switch keeps it" {
  tab = open_tab("/")
  tab.click("Surprise me")
  drawn = melody(tab)
  tab.press("space")
  expect tab.is_visible("Stop") and melody(tab) == drawn
  tab.press_in("Play the chords", "space")
  expect tab.is_visible("Stop") and not tab.is_checked("Play the chords")
}

test "the help opens and closes" {
  tab = open_tab("/")
  tab.click("How it works")
  expect tab.is_visible("Play or stop")
  tab.click("Back to the sky")
  expect not tab.is_visible("Play or stop")
}

test "an open menu keeps its own keys" {
  tab = open_tab("/")
  tab.click("Bar 1: C major")
  tab.press_in("E minor", "space")
  expect tab.is_visible("Bar 1: E minor") and tab.is_visible("Play")
}

test "leaning on S doesn't push one's own tune out of Undo's reach" {
  set_time_limit(120s)
  tab = open_tab("/")
  tab.key_down("s")
  for _ in 0..200 { tab.key_repeat("s") }
  tab.key_up("s")
  while tab.is_enabled("Undo") { tab.click("Undo") }
  expect melody(tab) == opening_melody
}

test "a held key changes the tune just once, as a shortcut or on a button" {
  set_time_limit(120s)
  tab = open_tab("/")
  (target, name) = each(
    (sky, "s"),
    (sky, "n"),
    ("Surprise me", "enter"),
    ("New take", "enter"),
    ("Clear", "enter"),
    ("Peaks", "enter"),
    ("Lively", "enter"),
  )

  tab.focus(target)
  tab.key_down(name)
  for _ in 0..3 { tab.key_repeat(name) }
  tab.key_up(name)
  tab.click("Undo")
  expect melody(tab) == opening_melody and tab.is_disabled("Undo")
}

test "Undo and Redo do go on while their keys are held" {
  tab = open_tab("/")
  press_all(tab, "s s s")
  last = melody(tab)
  tab.key_down("ctrl")
  tab.key_down("z")
  for _ in 0..2 { tab.key_repeat("z") }
  expect melody(tab) == opening_melody
  tab.key_down("shift")
  for _ in 0..3 { tab.key_repeat("z") }
  expect melody(tab) == last
}

test "half a bar can be erased with keys alone" {
  tab = open_tab("/")
  var wanted = bars(tab)
  wanted[0] = "half rest, quarter G4, quarter A4"
  tab.focus(sky)
  press_all(tab, "e enter right right right enter")
  expect bars(tab) == wanted
}
