// Steps and readings that the page tests share. Places in the sky are worked out here by hand,
// and not by the page's own layout code.
import test_tabs { BrowserTab, css }

pub const sky = css("#sky")

// The notes of the range that a first visit has, from the bottom of the sky to the top.
const rows = ["A3", "B3", "C4", "D4", "E4", "F4", "G4", "A4", "B4", "C5", "D5", "E5"]

pub fn x_of(slot: Int) -> F64 { F64(70 + 20 * slot) }

pub fn y_of(row: Str) -> F64 {
  338.0 - 290.0 * F64(rows.find(row) else panic("no such row")) / 11.0
}

pub fn point(tab: BrowserTab, slot: Int, row: Str) { tab.point_at(sky, x_of(slot), y_of(row)) }

pub fn press_through(tab: BrowserTab, places: [(Int, Str)]) {
  for i, (slot, row) in places {
    point(tab, slot, row)
    if i == 0 { tab.pointer_down() }
  }
}

pub fn drag_through(tab: BrowserTab, places: [(Int, Str)]) {
  press_through(tab, places)
  tab.pointer_up()
}

pub const opening_melody = "CEFGAGED" + "EGABCBAGA" + "GACDECBA" + "BAGFEDC"

pub fn melody(tab: BrowserTab) -> Text { tab.texts(css(".bead")).join("") }

pub fn pinned(tab: BrowserTab) -> Text { tab.texts(css(".bead.pinned")).join("") }

// Sweeps the Pin tool from one slot to another, and picks up the pen again.
pub fn pin(tab: BrowserTab, from: Int, to: Int) {
  tab.click("Pin")
  drag_through(tab, [(from, "C4"), (to, "C4")])
  tab.click("Draw")
}

pub fn bar_button(number: Int) -> Text { css(`[data-tip="Play from bar ` + "{number}" + `"]`) }

// What the staff says is in a bar, counting from 1.
pub fn written(tab: BrowserTab, number: Int) -> Text {
  label = tab.attribute(bar_button(number), "aria-label") else ""
  label.cut_text(": ").1 else ""
}
