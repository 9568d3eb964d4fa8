import test_tabs { BrowserTab, css, open_tab }
import ./helpers { written }

with test_tabs

fn symbol_part(slot: Int, part: Str) -> Text {
  css(".symbol[transform='translate({70 + 20 * slot})'] {part}")
}

fn head_place(tab: BrowserTab, slot: Int) -> Text {
  tab.attribute(symbol_part(slot, "ellipse"), "transform") else ""
}

test "each bar is written out in full" {
  tab = open_tab("/")
  expect written(tab, 1) == "quarter C4, eighth E4, eighth F4, quarter G4, quarter A4"
  expect written(tab, 2) == "quarter G4, quarter E4, dotted quarter D4, eighth rest"
  expect written(tab, 8) == "dotted half C4, quarter rest"
  tab.click("Clear")
  expect written(tab, 1) == "whole rest"
}

test "notes are drawn on their lines, with their beams, dots and ledger lines" {
  tab = open_tab("/")

  // Middle C is one line below the treble staff, and E is on its bottom line.
  expect head_place(tab, 0).starts_with("translate(0 24)")
    and tab.count(symbol_part(0, ".ledger")) == 1
  expect head_place(tab, 2).starts_with("translate(0 16)")
    and tab.count(symbol_part(2, ".ledger")) == 0
  expect tab.count(symbol_part(2, ".beam")) == 1 and tab.count(css(".beam")) == 7
  expect tab.count(symbol_part(56, ".hollow")) == 1 and tab.count(css(".hollow")) == 2
  expect tab.count(symbol_part(12, ".dot")) == 1 and tab.count(css(".dot")) == 4
}

test "a low voice is written in the bass clef" {
  tab = open_tab("/")
  tab.type("Voice", "Baritone")
  expect written(tab, 1).starts_with("quarter C3")
    and head_place(tab, 0).starts_with("translate(0 4)")
}

test "each length of rest has its own sign" {
  tab = open_tab("/")
  expect tab.count(symbol_part(15, ".eighth-rest")) == 1
    and tab.count(symbol_part(62, ".quarter-rest")) == 1
  tab.click("Clear")
  expect tab.count(css(".whole-rest")) == 8
}
