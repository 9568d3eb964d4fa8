// Split and Join, and a tune that's finished by hand.
import codec
import test_tabs { BrowserTab, css, open_tab }
import ./helpers {
  bars, chosen, drag_through, flight, melody, opening_melody, pin, pinned, press_all, press_through,
  sky, slots_of, with_note_tool, written,
}

with test_tabs

fn choose(tab: BrowserTab, slot: Int) { drag_through(tab, [(slot, "G4")]) }

fn expect_refusal(tab: BrowserTab, button: Str, reason: Str) {
  before = (bars(tab), pinned(tab), flight(tab), chosen(tab))
  expect not tab.is_visible(reason)
  tab.click(button)
  expect tab.is_visible(reason) and (bars(tab), pinned(tab), flight(tab), chosen(tab)) == before
}

test "a note that's split can be joined again at once, and each is one step to undo" {
  tab = with_note_tool()
  choose(tab, 61)
  tab.click("Split")
  expect written(tab, 8) == "half C4, quarter C4, quarter rest" and pinned(tab) == "CC"
  tab.click("Join")
  expect written(tab, 8) == "dotted half C4, quarter rest" and pinned(tab) == "C"
  tab.click("Undo")
  expect pinned(tab) == "CC"
  tab.click("Undo")
  expect melody(tab) == opening_melody and pinned(tab) == "" and tab.is_disabled("Undo")
}

test "a dotted quarter splits into a quarter and an eighth, which can't be split" {
  tab = with_note_tool()
  choose(tab, 12)
  tab.click("Split")
  expect written(tab, 2) == "quarter G4, quarter E4, quarter D4, eighth D4, eighth rest"
  expect pinned(tab) == "DD"
  choose(tab, 14)
  expect_refusal(tab, "Split", "An eighth note is too short to split.")
}

test "Join takes in one note after another, until the leap is too wide" {
  tab = open_tab("/")
  pin(tab, 3, 3)
  tab.click("Note")
  choose(tab, 0)
  tab.click("Join")
  expect written(tab, 1) == "dotted quarter C4, eighth F4, quarter G4, quarter A4"
  expect pinned(tab) == "CF" and chosen(tab) == "C"
  tab.click("Join")
  expect written(tab, 1) == "half C4, quarter G4, quarter A4" and pinned(tab) == "C"
  expect_refusal(tab, "Join", "That would make a leap over the limit, which is a fifth.")
}

test "Join says why it can't" {
  tab = with_note_tool()
  for (slot, reason) in [
    (6, "Notes can't be joined across a bar line."),
    (12, "Notes can't be joined across a breath."),
    (35, "Those two add up to 5 eighths, and no one note is that long."),
    (56, "That's the last note, so there's none to join it to."),
  ] {
    choose(tab, slot)
    expect_refusal(tab, "Join", reason)
  }

  expect tab.is_disabled("Undo")
}

test "Split and Join need a chosen note" {
  tab = with_note_tool()
  expect tab.is_disabled("Split") and tab.is_disabled("Join")

  // The chosen note is gone, or was let go with its tool.
  choose(tab, 0)
  tab.click(each("Clear", "Draw"))
  before = bars(tab)
  tab.press(each("x", "j"))
  expect bars(tab) == before and tab.is_visible("Choose a note first, with the Note tool.")
}

test "a chosen note that's gone doesn't pass its mark to a later one" {
  tab = with_note_tool()
  choose(tab, 0)
  expect chosen(tab) == "C"
  tab.click("Clear")
  tab.click("Surprise me")
  expect melody(tab) != "" and chosen(tab) == ""
}

test "Split drops a move that hasn't been set" {
  tab = with_note_tool()
  press_through(tab, [(8, "G4"), (8, "A4")])
  tab.press("x")
  tab.pointer_up()
  expect written(tab, 2).starts_with("eighth G4, eighth G4, quarter E4")
}

test "a tune that's made by hand outlasts takes, styles and a reload, and is in its MIDI file" {
  set_time_limit(120s)
  tab = open_tab("/")
  tab.click("Clear")
  drag_through(tab, [(0, "G4"), (16, "G4")])
  expect bars(tab)[..2] == ["half G4, half G4", "whole G4"]
  tab.click("Note")
  for slot in [0, 4, 8, 8] {
    choose(tab, slot)
    tab.click("Split")
  }

  for (slot, row) in [(0, "C4"), (2, "C4"), (8, "A4"), (10, "A4")] {
    drag_through(tab, [(slot, "G4"), (slot, row)])
  }

  made = bars(tab)
  expect made[0] == "quarter C4, quarter C4, quarter G4, quarter G4"
  expect made[1] == "quarter A4, quarter A4, half G4"
  expect melody(tab) == "CCGGAAG" and pinned(tab) == "CCGGAAG"
  for button in ["New take", "Peaks", "Lively"] {
    tab.click(button)
    expect bars(tab) == made and pinned(tab) == "CCGGAAG"
  }

  tab.reload()
  expect bars(tab) == made and pinned(tab) == "CCGGAAG"
  tab.click("Share")
  tab.click("Download as MIDI")

  // The melody's whole track: its size, its instrument, six quarters, a half, and six silent bars.
  quarters = ["3c", "3c", "43", "43", "45", "45"].map(key => "0090{key}64 6080{key}00").join(" ")
  track = "4d54726b 00000041 00c035 {quarters} 00904364 8140804300 9200ff2f00"
  expect codec.hex(tab.downloads()[0].body).contains(track.replace(" ", ""))
}

test "the tools, Split and Join fit any screen, and the sky stays where it is" {
  set_time_limit(120s)
  tab = open_tab("/")
  width = each(320, 360, 600, 950, 1040, 1500)
  tab.resize(width, 740)
  top = tab.bounding_box(sky).y
  tab.click("Note")
  tab.focus(sky)
  press_all(tab, "enter enter")
  tab.click("Split")
  expect pinned(tab) == "CC"
  expect tab.bounding_box(sky).y == top and not tab.overflows_horizontally(css("html"))
  expect tab.bounding_box("Note").y == tab.bounding_box("Draw").y
  for box in [tab.bounding_box("Split"), tab.bounding_box("Join")] {
    expect box.x >= 0.0 and box.x + box.width <= F64(width)
    expect width > 400 or (box.width >= 44.0 and box.height >= 44.0)
  }
}

test "a note stays chosen through a new take, a split and two Undos" {
  tab = with_note_tool()
  opening = bars(tab)
  choose(tab, 8)
  tab.click("New take")
  expect bars(tab) != opening and chosen(tab) == "G" and slots_of(tab, ".chosen") == [8]
  tab.click("Split")
  expect written(tab, 2) == "eighth G4, eighth G4, quarter F4, dotted quarter D4, eighth rest"
  expect pinned(tab) == "GG" and slots_of(tab, ".pinned") == [8, 9]
  tab.click("Undo")
  tab.click("Undo")
  expect bars(tab) == opening and pinned(tab) == ""
  expect chosen(tab) == "G" and slots_of(tab, ".chosen") == [8]
}
