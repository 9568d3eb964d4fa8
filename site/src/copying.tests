// Copying a bar from its hill's menu.
import test_tabs { BrowserTab, css, open_blank_tab, open_tab, role }
import ./helpers {
  bars, copy_bar, drag_through, flight_ys, melody, pin, pinned, press_all, sign, slots_of,
  with_note_tool, written,
}

with test_tabs

const bar_1 = "quarter C4, eighth E4, eighth F4, quarter G4, quarter A4"
const bar_2 = "quarter G4, quarter E4, dotted quarter D4, eighth rest"

// All that the page shows of a bar. `line` has its y in each slot.
data Shown { notes: Text, chord: Text, line: List<F64?> }

fn shown(tab: BrowserTab) -> List<Shown> {
  (staff, chords, ys) = (bars(tab), tab.texts(css(".sign")), flight_ys(tab))
  List.filled_by(8, i => {
    Shown { notes: staff[i], chord: chords[i], line: List.filled_by(8, at => ys.get(8 * i + at)) }
  })
}

// The tune with one bar in place of another, counting from 1, and no other change.
fn repeated(tune: [Shown], from: Int, to: Int) -> List<Shown> {
  List.filled_by(8, i => tune[if i + 1 == to { from - 1 } else { i }])
}

test "two bars are repeated, and each copy is one step to undo" {
  tab = open_tab("/")
  opening = shown(tab)
  copy_bar(tab, 1, 3)
  expect written(tab, 3) == bar_1 and tab.is_visible("Bar 3: C major")
  expect shown(tab) == repeated(opening, 1, 3)
  copy_bar(tab, 2, 4)
  expect written(tab, 4) == bar_2 and tab.is_visible("Bar 4: G major")
  expect shown(tab) == repeated(repeated(opening, 1, 3), 2, 4) and pinned(tab) == ""
  tab.click("Undo")
  expect shown(tab) == repeated(opening, 1, 3)
  tab.click("Undo")
  expect shown(tab) == opening
  expect tab.is_visible("Bar 3: A minor") and tab.is_visible("Bar 4: F major")
}

test "a copy is announced, outlasts a reload, and is in the MIDI file" {
  tab = open_tab("/")
  wanted = repeated(shown(tab), 3, 1)
  copy_bar(tab, 3, 1)
  expect written(tab, 1) == "eighth E4, eighth G4, eighth A4, eighth B4, quarter C5, quarter B4"
  expect tab.is_visible("Bar 1: A minor") and tab.is_visible("Copied bar 3 to bar 1.")
  expect shown(tab) == wanted
  tab.reload()
  expect shown(tab) == wanted
  tab.click("Share")
  tab.click("Download as MIDI")

  // Each of the melody's notes begins with 0x90, its key and a loudness of 100.
  file = tab.downloads()[0].body
  var keys = List<u8>()
  for at in 2..file.size {
    if file[at - 2] == 0x90 and file[at] == 100 { keys.push(file[at - 1]) }
  }

  expect keys.size == 33 and keys[..7] == [64, 67, 69, 71, 72, 71, 67]
}

test "a copy that changes nothing adds no step to Undo" {
  tab = open_tab("/")
  opening = shown(tab)
  copy_bar(tab, 4, 6)
  expect written(tab, 6) == "quarter A4, quarter G4, dotted quarter A4, eighth rest"
  expect tab.is_visible("Bar 6: F major") and shown(tab) == repeated(opening, 4, 6)
  copy_bar(tab, 4, 6)
  expect shown(tab) == repeated(opening, 4, 6)
  expect tab.is_visible("Bar 6 is already the same as bar 4.")
  tab.click("Undo")
  expect shown(tab) == opening and tab.is_disabled("Undo")
}

test "a pin is copied, and the two bars aren't tied together" {
  tab = with_note_tool()
  drag_through(tab, [(8, "G4"), (8, "A4")])
  copy_bar(tab, 2, 4)
  expect written(tab, 4) == "quarter A4, quarter E4, dotted quarter D4, eighth rest"
  expect pinned(tab) == "AA" and tab.count(css(".bead.pinned[transform^='translate(550 ']")) == 1
  drag_through(tab, [(24, "A4"), (24, "B4")])
  expect written(tab, 4).starts_with("quarter B4") and written(tab, 2).starts_with("quarter A4")
}

test "a whole note is copied next door, and an empty bar gives an empty bar" {
  tab = open_tab("/")
  tab.click("Clear")
  drag_through(tab, [(0, "G4"), (8, "G4")])
  expect bars(tab)[..2] == ["whole G4", "whole rest"]
  copy_bar(tab, 1, 2)
  expect bars(tab)[..2] == ["whole G4", "whole G4"]
  expect tab.is_visible("Bar 1: C major") and tab.is_visible("Bar 2: C major")
  copy_bar(tab, 3, 1)
  expect bars(tab)[..2] == ["whole rest", "whole G4"] and melody(tab) == "G"
  expect tab.is_visible("Bar 1: A minor")
}

test "one Undo also brings back the notes that gave way to a copy" {
  tab = open_tab("/")
  opening = shown(tab)
  copy_bar(tab, 8, 4)
  expect shown(tab)[3] == opening[7] and written(tab, 3).ends_with("quarter C5, quarter G4")
  tab.click("Undo")
  expect shown(tab) == opening and tab.is_disabled("Undo")
}

test "a copy is refused if the note that would give way to it is pinned" {
  tab = open_tab("/")
  pin(tab, 22, 22)
  before = shown(tab)
  copy_bar(tab, 8, 4)
  expect shown(tab) == before
  expect tab.is_visible(
    "Bar 8 can't be copied to bar 4. There's no way to join it up that follows the line and leaps "
      + "a fifth at most. Unpin a note, change how bar 8 begins or ends, or allow bigger leaps."
  )
}

test "when a note gives way to a copy, only the original's pins are copied" {
  tab = open_tab("/")
  pin(tab, 56, 56)
  var wanted = bars(tab)
  wanted[2] = "eighth E4, eighth G4, eighth A4, eighth B4, quarter C5, quarter G4"
  wanted[3] = "dotted half C4, quarter rest"
  copy_bar(tab, 8, 4)
  expect bars(tab) == wanted and pinned(tab) == "CC" and slots_of(tab, ".pinned") == [24, 56]
}

test "a copy over a pin is refused" {
  tab = open_tab("/")
  pin(tab, 20, 20)
  before = shown(tab)
  copy_bar(tab, 1, 3)
  expect tab.is_visible("That copy would change a pinned note in bar 3. Unpin it first.")
  expect shown(tab) == before and pinned(tab) == "C"
  tab.click("Undo")
  expect pinned(tab) == "" and tab.is_disabled("Undo")
}

test "a copy that would leap too far is refused, until bigger leaps are allowed" {
  tab = open_tab("/")
  opening = shown(tab)
  copy_bar(tab, 1, 2)
  expect shown(tab) == opening and tab.is_disabled("Undo")
  expect tab.is_visible(
    "Bar 1 can't be copied to bar 2. There's no way to join it up that follows the line and leaps "
      + "a fifth at most. Change how bar 1 begins or ends, or allow bigger leaps."
  )

  tab.type("Leaps up to", "a sixth")
  copy_bar(tab, 1, 2)
  expect bars(tab)[..2] == [bar_1, bar_1]
}

test "it works whichever tool is in hand" {
  tab = open_tab("/")
  wanted = repeated(shown(tab), 1, 3)
  tool = each("Draw", "Bend", "Pin", "Erase", "Note")
  tab.click(tool)
  copy_bar(tab, 1, 3)
  expect shown(tab) == wanted and pinned(tab) == ""
  expect tab.attribute(tool, "aria-pressed") == "true"
}

fn expect_on_phone(tab: BrowserTab, choice: Str) {
  box = tab.bounding_box(role(:menuitem, choice))
  expect box.x >= 0.0
    and box.x + box.width <= 320.0
    and box.y >= 0.0
    and box.y + box.height <= 568.0
  expect box.width >= 44.0 and box.height >= 44.0 and not tab.overflows_horizontally(css("html"))
}

test "on a narrow phone, the keyboard reaches each of the other seven bars" {
  set_time_limit(120s)
  tab = open_tab("/")
  tab.resize(320, 568)
  wanted = repeated(shown(tab), 2, 8)
  for _ in 0..20 {
    if not tab.is_focused(sign(2)) { tab.press("tab") }
  }

  press_all(tab, "enter down down down down down")
  expect tab.is_focused("A minor") and tab.count(role(:menuitem)) == 7
  for number in [1, 3, 4, 5, 6, 7, 8] {
    tab.press("down")
    expect tab.is_focused("Copy to bar {number}")
    expect_on_phone(tab, "Copy to bar {number}")
  }

  tab.press("enter")
  expect written(tab, 8) == bar_2 and tab.is_visible("Bar 8: G major") and shown(tab) == wanted
  expect tab.is_focused(sign(2)) and not tab.overflows_horizontally(css("html"))
}

test "a finger copies the last bar, which the picture has scrolled to" {
  set_time_limit(120s)
  tab = open_blank_tab()
  tab.add_touch_screen()
  tab.set_reduced_motion(true)
  tab.resize(320, 568)
  tab.visit("/")
  tab.tap("Bars 7–8")
  tab.tap(sign(8))
  for number in 1..=7 { expect_on_phone(tab, "Copy to bar {number}") }
  tab.tap("Copy to bar 1")
  expect written(tab, 1) == "dotted half C4, quarter rest"
  expect tab.is_visible("Copied bar 8 to bar 1.")
}

test "the quickest keys to each chord still choose it" {
  tab = open_tab("/")
  for (keys, chord) in [
    ("enter enter", "C major"),
    ("up enter", "A minor"),
    ("enter d enter", "D minor"),
    ("enter e enter", "E minor"),
    ("enter f enter", "F major"),
    ("up up enter", "G major"),
    ("enter c enter", "C major"),
  ] {
    tab.focus(sign(2))
    press_all(tab, keys)
    expect tab.is_visible("Bar 2: {chord}")
  }
}

test "the hint about hills and How it works both mention copying" {
  tab = open_tab("/")
  expect tab.is_visible("Tap a hill's chord to change it or copy its bar")
  tab.click("How it works")
  expect tab.has_text(css("dialog"), "choose a bar to copy it to")
}
