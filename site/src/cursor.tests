// Where the keyboard's pen sits.
import test_tabs { BrowserTab, css, open_tab }
import ./helpers { flight, press_all, sky, written }

with test_tabs

fn pen_y(tab: BrowserTab) -> F64 {
  tab.attribute(css("#cursor"), "cy")?.to_float() else panic("the pen is always in the sky")
}

// The name down the side that's level with the pen, if there is one.
fn pen_row(tab: BrowserTab) -> Text { tab.texts(css(".guides text[y='{pen_y(tab)}']")).join("") }

test "a line that's drawn by keyboard lies on a note's row" {
  tab = open_tab("/")
  tab.click("Clear")
  tab.focus(sky)
  (downs, name, y) = each((0, "G4", "179.9"), (2, "E4", "232.7"))
  press_all(tab, "down ".repeat(downs) + "enter right right right right enter")
  expect pen_row(tab) == name
  expect flight(tab).starts_with("M70.0,{y}") and flight(tab).ends_with(" 130.0,{y}")
  expect written(tab, 1) == "half {name}, half rest"
}

test "the pen moves to a row of a new range, and stops at its top" {
  tab = open_tab("/")
  tab.press_in(sky, "up")
  expect pen_row(tab) == "A4"
  tab.type("Voice", "Child")
  tab.focus(sky)
  expect pen_row(tab) == "A4"
  for name in ["B4", "C5", "D5", "D5"] {
    tab.press("up")
    expect pen_row(tab) == name
  }
}
