import test_tabs { css, open_tab }
import ./helpers { drag_through, melody, opening_melody, pin, pinned }

with test_tabs

test "a landscape brings its chords, and one hill's chord can be changed" {
  tab = open_tab("/")
  expect tab.texts(css(".sign")).join(" ") == "C G Am F C F G C"
  tab.click("Peaks")
  tab.click("Bar 2: F major")
  tab.click("E minor")
  expect tab.texts(css(".sign")).join(" ") == "Am Em C G F Dm Em Am"
  expect tab.count(css(".hill.minor")) == 5
}

test "a voice sets the range, and the slider follows it and Undo" {
  tab = open_tab("/")
  tab.type("Voice", "Bass")
  expect tab.texts(css("#range")) == ["F2–C4"]
  expect tab.texts(css(".guides text")).join(" ") == "F2 G2 A2 B2 C3 D3 E3 F3 G3 A3 B3 C4"
  tab.click("Undo")
  expect tab.texts(css("#range")) == ["A3–E5"] and melody(tab) == opening_melody
}

test "a range of one note is a chant" {
  tab = open_tab("/")
  tab.type("Highest note", "12")
  expect tab.texts(css("#range")) == ["A3–A3"] and tab.value("Voice") == "custom"
  expect melody(tab) == "A".repeat(32)
}

test "limits that a pin rules out are refused, and their controls spring back" {
  tab = open_tab("/")
  pin(tab, 0, 2)
  tab.type("Voice", "Bass")
  expect tab.is_visible("A pinned E4 is outside that range. Unpin it first.")
  tab.type("Lowest note", "15")
  expect tab.is_visible("A pinned C4 is outside that range. Unpin it first.")
  tab.type("Leaps up to", "a step")
  expect tab.has_text(css(".toasts"), "leaps a step at most")
  expect tab.value("Voice") == "mezzo" and tab.value("Leaps up to") == "fifth"
  expect tab.value("Lowest note") == "12" and melody(tab) == opening_melody
}

test "a range that leaves out two pins names the one that comes first in the tune" {
  tab = open_tab("/")
  pin(tab, 36, 36)
  pin(tab, 20, 20)
  tab.type("Voice", "Tenor")
  expect tab.value("Voice") == "mezzo" and pinned(tab) == "CE"
  expect tab.is_visible("A pinned C5 is outside that range. Unpin it first.")
  tab.click("Undo")
  expect pinned(tab) == "E"
}

test "the rhythm can be calmer or livelier" {
  tab = open_tab("/")
  tab.click("Calm")
  expect melody(tab).size < opening_melody.size
  tab.click("Lively")
  expect melody(tab).size > opening_melody.size
}

test "a new take keeps the line, a surprise replaces it, and both keep the pins" {
  tab = open_tab("/")
  pin(tab, 0, 14)
  flight = tab.attribute(css(".flight"), "d")
  tab.click("New take")
  expect melody(tab) != opening_melody and tab.attribute(css(".flight"), "d") == flight
  tab.click("Surprise me")
  expect tab.attribute(css(".flight"), "d") != flight and pinned(tab) == "CEFGAGED"
}

test "a new take says so if everything is pinned" {
  tab = open_tab("/")
  pin(tab, 0, 63)
  tab.click("New take")
  expect tab.has_text(css(".toast"), "no other way to sing this")
}

test "a new take doesn't say that there's no other way to sing one free note" {
  tab = open_tab("/")
  tab.click("Clear")
  drag_through(tab, [(0, "C4"), (2, "C4")])
  tab.click("New take")
  expect melody(tab) != "C" or not tab.has_text(css(".toast"), "no other way")
}

test "if a new take says that there's no other way, no landscape or rhythm finds one" {
  set_time_limit(120s)
  tab = open_tab("/")
  pin(tab, 0, 63)

  // Slot 15 is a breath, so that frees nothing.
  freed = each(0, 4, 12, 15, 36, 56)
  pin(tab, freed, freed)
  tab.click("New take")
  if tab.count(css(".toast"), showing: "no other way") > 0 {
    for choice in ["Canyon", "Moor", "Peaks", "Calm", "Lively"] {
      tab.click(choice)
      expect melody(tab) == opening_melody
    }
  } else {
    expect melody(tab) != opening_melody or tab.has_text(css(".toast"), "No new take turned up")
  }
}
