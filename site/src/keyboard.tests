import test_tabs { css, open_tab }
import ./helpers { melody, opening_melody, pinned, press_all, sky, written }

with test_tabs

test "a phrase can be drawn and pinned with keys alone" {
  tab = open_tab("/")
  tab.click("Clear")
  tab.focus(sky)
  press_all(tab, "enter right right right right down down right right right right enter")
  expect written(tab, 1) == "half G4, half E4"
  press_all(tab, "p left enter enter")
  expect pinned(tab) == "E"
  expect tab.texts(css("#whereabouts")) == ["Pen up. Bar 1, beat 4: pinned half E4"]
}

test "leaving the sky or pressing Undo drops a stroke, and undoes nothing else" {
  tab = open_tab("/")
  tab.click("Clear")
  tab.focus(sky)
  press_all(tab, "enter right right")
  expect melody(tab) == "G"
  tab.press(each("tab", "ctrl+z"))
  expect melody(tab) == ""
}

test "the shortcuts vary, undo and redo" {
  tab = open_tab("/")
  tab.press(each("n", "s"))
  changed = melody(tab)
  tab.press("ctrl+z")
  expect changed != opening_melody and melody(tab) == opening_melody
  tab.press("ctrl+shift+z")
  expect melody(tab) == changed
}

test "Space plays even after a button was clicked, but a switch keeps it" {
  tab = open_tab("/")
  tab.click("Surprise me")
  drawn = melody(tab)
  tab.press("space")
  expect tab.is_visible("Stop") and melody(tab) == drawn
  tab.press_in("Play the chords", "space")
  expect tab.is_visible("Stop") and not tab.is_checked("Play the chords")
}

test "the help opens and closes" {
  tab = open_tab("/")
  tab.click("How it works")
  expect tab.is_visible("Play or stop")
  tab.click("Back to the sky")
  expect not tab.is_visible("Play or stop")
}

test "an open menu keeps its own keys" {
  tab = open_tab("/")
  tab.click("Bar 1: C major")
  tab.press_in("E minor", "space")
  expect tab.is_visible("Bar 1: E minor") and tab.is_visible("Play")
}

test "leaning on S doesn't push one's own tune out of Undo's reach" {
  set_time_limit(120s)
  tab = open_tab("/")
  tab.key_down("s")
  for _ in 0..200 { tab.key_repeat("s") }
  tab.key_up("s")
  while tab.is_enabled("Undo") { tab.click("Undo") }
  expect melody(tab) == opening_melody
}

test "a held key changes the tune just once, as a shortcut or on a button" {
  set_time_limit(120s)
  tab = open_tab("/")
  (target, name) = each(
    (sky, "s"),
    (sky, "n"),
    ("Surprise me", "enter"),
    ("New take", "enter"),
    ("Clear", "enter"),
    ("Peaks", "enter"),
    ("Lively", "enter"),
  )

  tab.focus(target)
  tab.key_down(name)
  for _ in 0..3 { tab.key_repeat(name) }
  tab.key_up(name)
  tab.click("Undo")
  expect melody(tab) == opening_melody and tab.is_disabled("Undo")
}

test "Undo and Redo do go on while their keys are held" {
  tab = open_tab("/")
  press_all(tab, "s s s")
  last = melody(tab)
  tab.key_down("ctrl")
  tab.key_down("z")
  for _ in 0..2 { tab.key_repeat("z") }
  expect melody(tab) == opening_melody
  tab.key_down("shift")
  for _ in 0..3 { tab.key_repeat("z") }
  expect melody(tab) == last
}
