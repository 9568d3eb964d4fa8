import test_tabs { BrowserTab, css, open_tab }
import ./helpers {
  bars, drag_through, flight, melody, opening_melody, pin, pinned, point, press_all, press_through,
  sky, slots_of,
}

with test_tabs

// Pins the low C that opens the tune and the high C of bar 3, which are an octave apart.
fn with_distant_pins() -> BrowserTab {
  tab = open_tab("/")
  pin(tab, 0, 0)
  pin(tab, 20, 20)
  tab
}

test "drawing over pinned notes leaves them as they were" {
  tab = open_tab("/")
  pin(tab, 5, 8)
  expect pinned(tab) == "GAG"
  drag_through(tab, [(0, "C4"), (15, "C4")])
  expect pinned(tab) == "GAG" and melody(tab).starts_with("CGAG")
  expect tab.count(css(`.pinned[transform="translate(190 154)"] .tail[width="28"]`)) == 1
}

test "a sweep that starts on a pin frees notes, and so does Unpin" {
  tab = open_tab("/")
  pin(tab, 0, 14)
  pin(tab, 6, 0)
  expect pinned(tab) == "GED"
  tab.click("Unpin 3")
  expect pinned(tab) == "" and melody(tab) == opening_melody
}

test "a sweep that starts on a breath goes by the first note that it meets" {
  tab = open_tab("/")
  pin(tab, 15, 31)
  expect pinned(tab) == "EGABCBAGA"
  pin(tab, 15, 31)
  expect pinned(tab) == ""
  pin(tab, 56, 56)
  expect pinned(tab) == "C"
  pin(tab, 63, 47)
  expect pinned(tab) == ""
  pin(tab, 63, 47)
  expect pinned(tab) == "BAGFEDC"
}

test "Clear leaves only the pinned notes" {
  tab = open_tab("/")
  pin(tab, 36, 36)
  tab.click("Clear")
  expect melody(tab) == "E" and tab.is_disabled("Clear")
  expect tab.count(css(`.held[x="780"][width="80"]`)) == 1
}

test "erasing leaves a rest, and bending moves a note" {
  tab = open_tab("/")
  tab.click("Erase")
  drag_through(tab, [(0, "C4"), (55, "C4")])
  expect melody(tab) == "C"
  tab.click("Bend")
  drag_through(tab, [(60, "C4"), (60, "C5")])
  expect tab.attribute(css(".bead"), "transform") == "translate(1190 101)"
}

test "bending a pinned note changes nothing, and the page says why" {
  tab = open_tab("/")
  pin(tab, 8, 8)
  (before, drawn) = (bars(tab), flight(tab))
  tab.click("Bend")
  drag_through(tab, [(8, "G4"), (8, "E5")])
  expect bars(tab) == before and flight(tab) == drawn
  expect tab.is_visible("That note is pinned. Unpin it first.")
  tab.click("Undo")
  expect pinned(tab) == "" and melody(tab) == opening_melody and tab.is_disabled("Undo")
}

test "a bend is turned down just if it begins on a pin, by pointer or by keyboard" {
  set_time_limit(120s)
  tab = open_tab("/")

  // The dotted quarter in slots 12 to 14 has a note before it and a breath after it.
  pin(tab, 12, 12)
  (before, drawn) = (bars(tab), flight(tab))
  tab.click("Bend")
  (from, to) = each((11, 12), (12, 11), (14, 16), (15, 14))
  if each(false, true) {
    drag_through(tab, [(from, "G4"), (to, "C5")])
  } else {
    tab.focus(sky)
    press_all(tab, "right ".repeat(from) + "enter up up up")
    for _ in 0..(to - from).abs() {
      tab.press(if to < from { "left" } else { "right" })
    }

    tab.press("enter")
  }

  expect tab.is_visible("That note is pinned. Unpin it first.") == (12 <= from <= 14)
  expect (bars(tab) == before) == (from != 11) and (flight(tab) == drawn) == (from != 11)
  tab.click("Undo")
  expect pinned(tab) == if from == 11 { "D" } else { "" }
}

test "a stroke that would strand two pins is flagged, refused and explained" {
  tab = with_distant_pins()
  tab.click("Erase")
  press_through(tab, [(0, "C4"), (24, "C4")])
  expect tab.count(css(".sweep.blocked")) == 1 and tab.count(css(".flight.blocked")) == 1
  tab.pointer_up()
  expect melody(tab) == opening_melody
  expect tab.has_text(css(".toast"), "leaps a fifth at most")
}

test "Undo and Redo go a stroke at a time, and skip a tap that did nothing" {
  tab = open_tab("/")
  drag_through(tab, [(3, "C5")])
  expect tab.is_disabled("Undo")
  tab.click("Clear")
  expect tab.has_text(css("#sky"), "Draw a flight across the sky")
  drag_through(tab, [(0, "E4"), (4, "E4")])
  expect melody(tab) == "E" and not tab.has_text(css("#sky"), "Draw a flight across the sky")
  tab.click("Undo")
  tab.click("Undo")
  expect melody(tab) == opening_melody and tab.is_disabled("Undo")
  tab.click("Redo")
  tab.click("Redo")
  expect melody(tab) == "E" and tab.is_disabled("Redo")
}

test "a sweep of Pin shows as it goes, and doubling back takes back its pins" {
  tab = open_tab("/")
  tab.click("Pin")
  drag_through(tab, [(15, "G4")])
  expect pinned(tab) == "" and tab.is_disabled("Undo")
  press_through(tab, [(0, "C4"), (12, "D4")])
  expect pinned(tab) == "CEFGAGED"
  point(tab, 3, "F4")
  tab.pointer_up()
  expect pinned(tab) == "CEF" and slots_of(tab, ".pinned") == [0, 2, 3]
  tab.click("Undo")
  expect pinned(tab) == "" and tab.is_disabled("Undo")
}

test "Clear is refused if it would strand two pins, and adds no step to Undo" {
  tab = open_tab("/")
  pin(tab, 0, 0)
  pin(tab, 36, 36)
  before = bars(tab)
  tab.click("Clear")
  expect bars(tab) == before and pinned(tab) == "CE"
  expect tab.is_visible(
    "That leaves no way from pin to pin that follows the line and leaps a fifth at most. "
      + "Unpin a note, or allow bigger leaps."
  )

  tab.click("Undo")
  expect pinned(tab) == "C"
}

test "a stroke keeps the tool that it began with" {
  tab = open_tab("/")
  tab.click("Pin")
  press_through(tab, [(0, "C4"), (2, "C4")])
  tab.press(each("e", "t"))
  point(tab, 3, "C4")
  tab.pointer_up()
  expect pinned(tab) == "CEF" and melody(tab) == opening_melody
}
