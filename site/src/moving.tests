// Choosing and moving a note with the Note tool, by pointer.
import test_tabs { BrowserTab, css, open_tab }
import ./helpers {
  bars, chosen, drag_through, flight, flight_ys, is_on_row, melody, opening_melody, pin, pinned,
  point, press_through, sky, with_note_tool, written, x_of, y_of,
}

with test_tabs

fn moved_slots(before: Map<Int, F64>, after: Map<Int, F64>) -> List<Int> {
  List.filled_by(64, slot => slot).filter(slot => before.get(slot) != after.get(slot))
}

fn is_untouched(tab: BrowserTab) -> Bool {
  melody(tab) == opening_melody and pinned(tab) == "" and tab.is_disabled("Undo")
}

test "a press chooses a note, and a drag moves just that note, against its chord" {
  tab = with_note_tool()
  (before, drawn) = (bars(tab), flight_ys(tab))
  drag_through(tab, [(8, "A3")])
  expect chosen(tab) == "G" and is_untouched(tab) and flight_ys(tab) == drawn
  expect tab.count(css(`.sweep[x="220"][width="40"]`)) == 1

  drag_through(tab, [(8, "A3"), (8, "B3")])
  expect written(tab, 2) == "quarter A4, quarter E4, dotted quarter D4, eighth rest"
  expect bars(tab)[0] == before[0] and bars(tab)[2..] == before[2..]
  expect pinned(tab) == "A" and chosen(tab) == "A"
  line = flight_ys(tab)
  expect moved_slots(drawn, line) == [8, 9]
  expect is_on_row(line.get(8), y_of("A4")) and is_on_row(line.get(9), y_of("A4"))

  tab.click("Undo")
  expect is_untouched(tab) and flight_ys(tab) == drawn and chosen(tab) == "G"
}

test "the line gives way beneath another pin, whose note stays" {
  tab = open_tab("/")
  pin(tab, 36, 36)
  (before, drawn) = (bars(tab), flight_ys(tab))
  tab.click("Note")
  drag_through(tab, [(40, "C5"), (40, "D5")])
  expect pinned(tab) == "ED" and written(tab, 6) == before[5].replace("C5", "D5")
  expect bars(tab)[..5] == before[..5] and bars(tab)[6..] == before[6..]
  line = flight_ys(tab)
  expect moved_slots(drawn, line) == [39, 40, 41] and line.get(39) == line.get(40)
}

test "a move that leaps too far over a breath looks refused, and then is" {
  tab = with_note_tool()
  drawn = flight(tab)
  press_through(tab, [(16, "E4"), (16, "A4")])
  expect tab.count(css(".blocked, .refused")) == 0 and pinned(tab) == "A"
  point(tab, 16, "B4")
  expect tab.count(css(".sweep.blocked")) == 1
  expect tab.attribute(css(".refused"), "transform") == "translate(390 127)"
  tab.pointer_up()
  expect tab.is_visible("That would make a leap over the limit, which is a fifth.")
  expect is_untouched(tab) and flight(tab) == drawn and tab.count(css(".blocked, .refused")) == 0
  drag_through(tab, [(16, "E4"), (16, "A4")])
  expect written(tab, 3).starts_with("eighth A4, eighth G4") and pinned(tab) == "A"
}

test "a move is refused for the leap back to the start, unless that's let off" {
  tab = with_note_tool()
  drag_through(tab, [(58, "C4"), (58, "A4")])
  expect tab.has_text(css(".toast"), "back to the start over the limit, which is a fifth.")
  expect is_untouched(tab)
  tab.click("Limit the leap back to the start too")
  drag_through(tab, [(58, "C4"), (58, "A4")])
  expect written(tab, 8) == "dotted half A4, quarter rest" and pinned(tab) == "A"
}

test "sideways movement doesn't count, and a pinned note moves too" {
  tab = open_tab("/")
  pin(tab, 10, 10)
  tab.click("Note")
  drag_through(tab, [(11, "C5"), (40, "D5")])
  expect melody(tab) == "CEFGAGFD" + opening_melody[8..] and pinned(tab) == "F"
}

test "a note follows the pen beyond the top and bottom rows, to the ends of the range" {
  tab = with_note_tool()

  // Rows are 26.4 apart, from 48 down to 338.
  (slot, from, to, number, expected) = each(
    (0, 338.0, 362.0, 1, "quarter B3"),
    (0, 360.0, 600.0, 1, "quarter A3"),
    (40, 30.0, 3.0, 6, "quarter D5"),
    (40, 3.0, 56.0, 6, "quarter A4"),
    (40, 300.0, 3.0, 6, "quarter E5"),
  )

  tab.point_at(sky, x_of(slot), from)
  tab.pointer_down()
  tab.point_at(sky, x_of(slot), to)
  tab.pointer_up()
  expect written(tab, number).starts_with(expected)
}

test "a move that's dropped, or ends on its old row, only chooses the note" {
  tab = with_note_tool()
  drawn = flight(tab)
  press_through(tab, [(8, "G4"), (8, "B4")])
  expect chosen(tab) == "B"
  if each(false, true) { tab.press("escape") } else { point(tab, 9, "G4") }
  tab.pointer_up()
  expect is_untouched(tab) and flight(tab) == drawn and chosen(tab) == "G"
}

test "a breath or another tool leaves nothing chosen" {
  tab = with_note_tool()
  drag_through(tab, [(8, "G4")])
  if each(false, true) { drag_through(tab, [(15, "G4"), (14, "A4")]) } else { tab.click("Pin") }
  expect chosen(tab) == "" and tab.count(css(".sweep")) == 0 and is_untouched(tab)
}

test "a move is dropped if the tool or the tune changes beneath it" {
  tab = with_note_tool()
  press_through(tab, [(8, "G4"), (8, "A4")])
  expect pinned(tab) == "A"
  tab.press(each("d", "n", "s"))
  point(tab, 8, "B4")
  tab.pointer_up()
  expect pinned(tab) == ""
}

test "a second finger can't take or move a note that one is holding" {
  tab = with_note_tool()
  tab.finger_down(sky, x_of(8), y_of("G4"))
  tab.finger_down(sky, x_of(40), y_of("C5"), finger: 2)
  tab.finger_move(sky, x_of(40), y_of("A4"), finger: 2)
  tab.finger_up(finger: 2)
  tab.finger_move(sky, x_of(8), y_of("A4"))
  tab.finger_up()
  expect melody(tab) == "CEFGAAED" + opening_melody[8..] and pinned(tab) == "A"
}
