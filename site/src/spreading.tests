// How far a stroke or a copy reaches into the rest of the tune.
import test_tabs { BrowserTab, open_tab }
import ./helpers { bars, copy_bar, drag_through, pin, pinned, with_note_tool, written }

with test_tabs

// Taps Erase on the end of bar 2's D4, which should shorten that note and change no other.
fn expect_only_d_to_shorten(tab: BrowserTab) {
  var wanted = bars(tab)
  wanted[1] = "quarter G4, quarter E4, quarter D4, quarter rest"
  tab.click("Erase")
  drag_through(tab, [(14, "D4")])
  expect bars(tab) == wanted
}

fn with_repeat() -> BrowserTab {
  tab = open_tab("/")
  copy_bar(tab, 1, 6)
  expect written(tab, 5) == "eighth G4, eighth G4, eighth G4, eighth G4, half G4"
  expect written(tab, 6) == "quarter C4, eighth E4, eighth F4, quarter G4, quarter A4"
  tab
}

test "a tap of Erase leaves a distant repeat alone" { expect_only_d_to_shorten(with_repeat()) }

test "a later copy leaves a distant repeat alone" {
  tab = with_repeat()
  before = bars(tab)
  tab.click("Erase")
  drag_through(tab, [(14, "D4")])
  tab.click("Undo")
  copy_bar(tab, 7, 3)
  expect written(tab, 3) == before[6] and written(tab, 2) != before[1]
  expect written(tab, 2).starts_with("quarter G4, quarter E4, dotted quarter ")
  expect bars(tab)[0] == before[0] and bars(tab)[3..] == before[3..]
}

test "Draw and Bend leave a distant repeat alone" {
  tab = with_repeat()
  before = bars(tab)
  tab.click(each("Draw", "Bend"))
  drag_through(tab, [(10, "E4"), (14, "G4")])
  expect written(tab, 2) != before[1] and bars(tab)[3..] == before[3..]
}

test "a tap of Erase leaves a distant note that was moved by hand, and unpinned" {
  tab = with_note_tool()
  drag_through(tab, [(48, "B4"), (48, "C5")])
  pin(tab, 48, 48)
  expect written(tab, 7).starts_with("quarter C5") and pinned(tab) == ""
  expect_only_d_to_shorten(tab)
}
