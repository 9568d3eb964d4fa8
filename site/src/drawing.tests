import test_tabs { css, open_tab }
import ./helpers { drag_through, melody, opening_melody, point, press_through, sky, x_of, y_of }

with test_tabs

// The opening tune, with its first phrase redrawn level on G.
const level_melody = "GGGG" + opening_melody[8..]

test "a redrawn stretch gets new notes as it's drawn, and the rest stay" {
  tab = open_tab("/")
  press_through(tab, [(0, "G4"), (15, "G4")])
  expect melody(tab) == level_melody
  tab.pointer_up()
  point(tab, 40, "A3")
  expect melody(tab) == level_melody
}

test "the line and its notes are drawn where the pen went" {
  tab = open_tab("/")
  drag_through(tab, [(0, "E5"), (63, "E5")])
  path = tab.attribute(css(".flight"), "d") else ""
  expect path.starts_with("M70.0,48.0") and path.ends_with(" 1310.0,48.0")
  expect melody(tab) == "E".repeat(16)
  expect tab.count(css(`.bead[transform="translate(150 48)"] .tail[width="68"]`)) == 1
}

test "Escape drops a stroke" {
  tab = open_tab("/")
  press_through(tab, [(0, "G4"), (15, "G4")])
  tab.press("escape")
  point(tab, 20, "G4")
  tab.pointer_up()
  expect melody(tab) == opening_melody
}

test "a touch that's interrupted draws nothing" {
  tab = open_tab("/")
  tab.finger_down(sky, x_of(0), y_of("G4"))
  tab.finger_move(sky, x_of(15), y_of("G4"))
  expect melody(tab) == level_melody
  tab.cancel_touch()
  expect melody(tab) == opening_melody
}

test "a second finger doesn't disturb the one that's drawing" {
  tab = open_tab("/")
  tab.finger_down(sky, x_of(0), y_of("G4"))
  tab.finger_down(sky, x_of(30), y_of("A3"), finger: 2)
  tab.finger_move(sky, x_of(40), y_of("A3"), finger: 2)
  tab.finger_up(finger: 2)
  tab.finger_move(sky, x_of(15), y_of("G4"))
  tab.finger_up()
  expect melody(tab) == level_melody
}

test "the mouse still draws after a stray press of Enter" {
  tab = open_tab("/")
  tab.click("Clear")
  drag_through(tab, [(0, "E4"), (4, "E4")])
  tab.press("enter")
  drag_through(tab, [(8, "G4"), (12, "G4")])
  expect melody(tab) == "EG"
}

test "whatever keys came before it, a drag draws just its own line" {
  set_time_limit(120s)
  tab = open_tab("/")
  tab.focus(sky)
  for _ in 0..2 { tab.press(each("enter", "right", "escape")) }
  drag_through(tab, [(0, "G4"), (15, "G4")])
  expect melody(tab) == level_melody and tab.count(css(".sweep")) == 0
}
