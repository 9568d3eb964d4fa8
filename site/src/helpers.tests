// Steps and readings that the page tests share. Places in the sky are worked out here by hand,
// and not by the page's own layout code.
import test_tabs { BrowserTab, css, open_tab }

pub const sky = css("#sky")

// A voice's notes, from the bottom of the sky to the top. A first visit has the Mezzo's.
const mezzo_rows = ["A3", "B3", "C4", "D4", "E4", "F4", "G4", "A4", "B4", "C5", "D5", "E5"]
pub const tenor_rows = ["C3", "D3", "E3", "F3", "G3", "A3", "B3", "C4", "D4", "E4", "F4", "G4"]

pub fn x_of(slot: Int) -> F64 { F64(70 + 20 * slot) }

// Rows are counted up from 0 to `top`, and a range of one note has its row halfway up the sky.
pub fn y_of_row(row: Int, top: Int) -> F64 {
  338.0 - 290.0 * if top == 0 { 0.5 } else { F64(row) / F64(top) }
}

pub fn y_of(name: Str, rows: [Str] = mezzo_rows) -> F64 {
  y_of_row(rows.find(name) else panic("no such row"), rows.size - 1)
}

// A height is rounded to a thousandth of the sky, which is 0.29 in the picture.
pub fn is_on_row(y: F64?, row_y: F64) -> Bool { y is some(it) and (it - row_y).abs() < 0.3 }

pub fn point(tab: BrowserTab, slot: Int, name: Str, rows: [Str] = mezzo_rows) {
  tab.point_at(sky, x_of(slot), y_of(name, rows: rows))
}

pub fn press_through(tab: BrowserTab, places: [(Int, Str)], rows: [Str] = mezzo_rows) {
  for i, (slot, name) in places {
    point(tab, slot, name, rows: rows)
    if i == 0 { tab.pointer_down() }
  }
}

pub fn drag_through(tab: BrowserTab, places: [(Int, Str)], rows: [Str] = mezzo_rows) {
  press_through(tab, places, rows: rows)
  tab.pointer_up()
}

pub fn press_all(tab: BrowserTab, keys: Str) {
  for name in keys.split(' ') { tab.press(name) }
}

pub const opening_melody = "CEFGAGED" + "EGABCBAGA" + "GACDECBA" + "BAGFEDC"

// The same tune in full, a bar to a row: each note's slot, MIDI number and length in slots.
pub const opening_notes: List<(Int, Int, Int)> = [
  (0, 60, 2), (2, 64, 1), (3, 65, 1), (4, 67, 2), (6, 69, 2),
  (8, 67, 2), (10, 64, 2), (12, 62, 3),
  (16, 64, 1), (17, 67, 1), (18, 69, 1), (19, 71, 1), (20, 72, 2), (22, 71, 2),
  (24, 69, 2), (26, 67, 2), (28, 69, 3),
  (32, 67, 1), (33, 69, 1), (34, 72, 1), (35, 74, 1), (36, 76, 4),
  (40, 72, 2), (42, 71, 2), (44, 69, 3),
  (48, 71, 2), (50, 69, 2), (52, 67, 1), (53, 65, 1), (54, 64, 1), (55, 62, 1),
  (56, 60, 6),
]

pub fn melody(tab: BrowserTab) -> Text { tab.texts(css(".bead")).join("") }

pub fn pinned(tab: BrowserTab) -> Text { tab.texts(css(".bead.pinned")).join("") }

// Where each note of a class begins, going by where it's drawn.
pub fn slots_of(tab: BrowserTab, class: Str) -> List<Int> {
  List.filled_by(64, slot => slot).filter(slot => tab.count(bead_at(slot, class)) > 0)
}

pub fn bead_at(slot: Int, class: Str) -> Text {
  css("{class}[transform^='translate({x_of(slot).to_fixed(0)} ']")
}

// Sweeps the Pin tool from one slot to another, and picks up the pen again.
pub fn pin(tab: BrowserTab, from: Int, to: Int) {
  tab.click("Pin")
  drag_through(tab, [(from, "C4"), (to, "C4")])
  tab.click("Draw")
}

pub fn sign(number: Int) -> Text { css(".sign[aria-label^='Bar {number}:']") }

pub fn copy_bar(tab: BrowserTab, from: Int, to: Int) {
  tab.click(sign(from))
  tab.click("Copy to bar {to}")
}

// Copies a link to the open tune, and returns it as an address that a tab can visit.
pub fn copy_link(tab: BrowserTab) -> Text {
  tab.click("Share")
  tab.click("Copy a link")
  "/#" + ((tab.copied() else "").cut('#').1 else "")
}

pub fn bar_button(number: Int) -> Text { css(`[data-tip="Play from bar ` + "{number}" + `"]`) }

// What the staff says is in a bar, counting from 1.
pub fn written(tab: BrowserTab, number: Int) -> Text {
  label = tab.attribute(bar_button(number), "aria-label") else ""
  label.cut_text(": ").1 else ""
}

pub fn bars(tab: BrowserTab) -> List<Text> { List.filled_by(8, i => written(tab, i + 1)) }

// The line's y in the middle of each slot where it's drawn.
pub fn flight_ys(tab: BrowserTab) -> Map<Int, F64> {
  var ys = Map<Int, F64>()
  for piece in flight(tab).replace("h0", "").replace("M", "C").split('C') {
    (x, some(y)) = (piece.cut_last(' ').1 else piece).cut(',') else continue
    slot = ((x.to_float() else panic("not a number")) - 70.0) / 20.0
    ys[slot.round().to_int_clamped(0, 63)] = y.to_float() else panic("not a number")
  }

  ys
}

// Opens the page with the Note tool in hand.
pub fn with_note_tool() -> BrowserTab {
  tab = open_tab("/")
  tab.click("Note")
  tab
}

// The letter of the note that's marked as chosen.
pub fn chosen(tab: BrowserTab) -> Text { tab.texts(css(".bead.chosen")).join("") }

// The line, as an SVG path.
pub fn flight(tab: BrowserTab) -> Text {
  tab.attribute(css(".flight"), "d") else panic("the line is always a path")
}
