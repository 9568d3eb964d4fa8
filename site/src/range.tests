// What a new range does to the line beneath a pin.
import test_tabs { BrowserTab, open_tab }
import ./helpers {
  bars, bead_at, drag_through, flight, flight_ys, pin, pinned, slots_of, tenor_rows, written, y_of,
}

with test_tabs

fn tenor_row(name: Str) -> Int { tenor_rows.find(name) else panic("no such row") }

// Each of the Tenor's notes, as its slot and its row, going by where it's drawn.
fn tenor_notes(tab: BrowserTab) -> List<(Int, Int)> {
  slots_of(tab, ".bead").map(slot => {
    y = tab.attribute(bead_at(slot, ".bead"), "transform")?.replace(")", "").cut(' ').1?.to_float()
      else panic("a note has a place")

    // A note is drawn on a whole pixel.
    row = tenor_rows.find_where(name => (y - y_of(name, rows: tenor_rows)).abs() < 1.0)
    (slot, row else panic("a note is on a row"))
  })
}

test "a new voice puts the line on a pin's row, so a rising drag through the pin never falls" {
  tab = open_tab("/")
  pin(tab, 12, 12)
  (mezzo, mezzo_line) = (bars(tab), flight(tab))
  var wanted = flight_ys(tab)
  for slot in 12..15 { wanted[slot] = 127.2 }
  tab.type("Voice", "Tenor")
  expect pinned(tab) == "D" and written(tab, 2).ends_with("dotted quarter D4, eighth rest")
  expect flight_ys(tab) == wanted

  drag_through(tab, [(4, "G3"), (13, "D4"), (19, "G4")], rows: tenor_rows)
  along = tenor_notes(tab).filter(it => 4 <= it.0 <= 19).map(it => it.1)
  expect along == along.sorted() and along[0] < tenor_row("D4") < along[along.size - 1]
  tab.click("Undo")
  tab.click("Undo")
  expect bars(tab) == mezzo and flight(tab) == mezzo_line and pinned(tab) == "D"
  expect tab.value("Voice") == "mezzo"
}

test "a new leap limit moves no line, and the line that a new voice moved is saved" {
  tab = open_tab("/")
  pin(tab, 0, 0)
  drawn = flight(tab)
  tab.type("Leaps up to", "a sixth")
  expect flight(tab) == drawn
  tab.click("Limit the leap back to the start too")
  expect flight(tab) == drawn
  tab.click("Undo")
  tab.type("Voice", "Tenor")
  expect flight_ys(tab).get(0) == 153.6 and flight_ys(tab).get(1) == 153.6
  expect tenor_notes(tab)[0] == (0, tenor_row("C4")) and tenor_notes(tab)[1].1 < tenor_row("C4")
  (tenor, tenor_line) = (bars(tab), flight(tab))
  tab.reload()
  expect bars(tab) == tenor and flight(tab) == tenor_line
}

test "either thumb of the range puts the line on a pin's row too" {
  tab = open_tab("/")
  pin(tab, 12, 12)

  // D4 is then halfway up C3 to E5, or at the top of A3 to D4.
  (thumb, key, y) = each(("Lowest note", "7", 193.0), ("Highest note", "15", 48.0))
  var wanted = flight_ys(tab)
  for slot in 12..15 { wanted[slot] = y }
  tab.type(thumb, key)
  expect flight_ys(tab) == wanted and pinned(tab) == "D"
}
