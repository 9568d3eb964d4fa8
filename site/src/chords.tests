// Changing one hill's chord.
import test_tabs { BrowserTab, open_tab }
import ./helpers { bars, drag_through, flight, melody, sign, written }

with test_tabs

fn choose_chord(tab: BrowserTab, number: Int, label: Str) {
  tab.click(sign(number))
  tab.click(label)
  expect tab.is_visible("Bar {number}: {label}")
}

// A bar as it's written, without its pitches.
fn rhythm(bar: Str) -> Text {
  bar.split(' ').list().filter(it => not it[1].is_digit()).join(" ")
}

test "a new last chord leaves the first seven bars of a redrawn tune alone" {
  tab = open_tab("/")
  drag_through(tab, [(24, "F4"), (28, "D5")])
  expect written(tab, 3).ends_with("quarter C5, eighth B4, eighth A4")
  before = bars(tab)
  choose_chord(tab, 8, "F major")
  expect bars(tab)[..7] == before[..7]
}

test "a new chord changes only its own bar's pitches, and is one step to undo" {
  tab = open_tab("/")
  drag_through(tab, [(48, "A3"), (52, "A3")])
  (before, drawn) = (bars(tab), flight(tab))
  choose_chord(tab, 4, "G major")
  after = bars(tab)
  expect after[..3] == before[..3] and after[4..] == before[4..]
  expect rhythm(after[3]) == "quarter quarter dotted quarter eighth rest" and after[3] != before[3]
  expect flight(tab) == drawn
  tab.click("Undo")
  expect tab.is_visible("Bar 4: F major") and bars(tab) == before
}

test "a note in the bar moves to suit its new chord" {
  tab = open_tab("/")
  tab.click("Clear")
  drag_through(tab, [(0, "E4"), (4, "E4")])
  expect written(tab, 1) == "half E4, half rest" and melody(tab) == "E"
  expect tab.is_visible("Bar 1: C major")
  choose_chord(tab, 1, "F major")
  expect written(tab, 1) == "half F4, half rest" and melody(tab) == "F"
}

test "a level stretch that runs into the next bar stays where it is" {
  tab = open_tab("/")
  tab.click("Clear")
  drag_through(tab, [(0, "G4"), (16, "G4")])
  expect bars(tab)[..2] == ["half G4, half G4", "whole G4"]
  choose_chord(tab, 1, "D minor")
  expect bars(tab)[..2] == ["half G4, half G4", "whole G4"]
}
