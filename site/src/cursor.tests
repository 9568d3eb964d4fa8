// Where the keyboard's pen sits.
import random
import test_tabs { BrowserTab, css, open_tab }
import ./helpers { copy_link, flight, is_on_row, press_all, sky, written, y_of_row }

with test_tabs

fn pen_y(tab: BrowserTab) -> F64 {
  tab.attribute(css("#cursor"), "cy")?.to_float() else panic("the pen is always in the sky")
}

// The name down the side that's level with the pen, if there is one.
fn pen_row(tab: BrowserTab) -> Text { tab.texts(css(".guides text[y='{pen_y(tab)}']")).join("") }

test "a line that's drawn by keyboard lies on a note's row" {
  tab = open_tab("/")
  tab.click("Clear")
  tab.focus(sky)
  (downs, name, y) = each((0, "G4", "179.9"), (2, "E4", "232.7"))
  press_all(tab, "down ".repeat(downs) + "enter right right right right enter")
  expect pen_row(tab) == name
  expect flight(tab).starts_with("M70.0,{y}") and flight(tab).ends_with(" 130.0,{y}")
  expect written(tab, 1) == "half {name}, half rest"
}

test "the pen moves to a row of a new range, and stops at its top" {
  tab = open_tab("/")
  tab.press_in(sky, "up")
  expect pen_row(tab) == "A4"
  tab.type("Voice", "Child")
  tab.focus(sky)
  expect pen_row(tab) == "A4"
  for name in ["B4", "C5", "D5", "D5"] {
    tab.press("up")
    expect pen_row(tab) == name
  }
}

// The range always begins at A3, which is key 12.
fn set_top(tab: BrowserTab, top: Int) { tab.type("Highest note", "{12 + top}") }

fn top_of(tab: BrowserTab) -> Int {
  (tab.value("Highest note").to_int() else panic("a slider has a number")) - 12
}

// Measures the way to every row, from the top down so that the upper wins a tie.
fn nearest_row(row: Int, top: Int, new_top: Int) -> Int {
  (above, out_of) = if top == 0 { (1, 2) } else { (row, top) }
  List.filled_by(new_top + 1, i => new_top - i).min_by(it => (it * out_of - above * new_top).abs())
    else panic("a range has a note")
}

type Step = up | down | new_range(top: Int) | undo

fn follow(steps: [Step]) {
  tab = open_tab("/")
  var row = 6, top = 11
  for step in steps {
    match step {
      :up => {
        tab.press_in(sky, "up")
        row = min(row + 1, top)
      }
      :down => {
        tab.press_in(sky, "down")
        row = max(row - 1, 0)
      }
      :new_range(next) => set_top(tab, next)
      :undo => tab.press_in(sky, "ctrl+z")
    }

    row = nearest_row(row, top, top_of(tab))
    top = top_of(tab)
    expect is_on_row(pen_y(tab), y_of_row(row, top))
  }
}

test "the pen keeps to its row, whatever the arrows and the range do" {
  set_time_limit(120s)

  // A page is slow to open, so there are a few long runs and not many short ones.
  var dice = random.new(u64(each(0..4))), steps = List<Step>()
  for _ in 0..80 {
    choices: [Step; 4] = [:up, :down, :new_range(dice.below(17)), :undo]
    steps.push(choices[dice.below(4)])
  }

  follow(steps)
}

test "the pen stops at each end of the range" {
  follow(List.filled(8, Step.up) + List.filled(13, Step.down) + [Step.up])
}

test "the pen takes the upper row on a tie, and goes on from the row that it's on" {
  // A sixth of the way up, which no height is exactly, is midway between two rows of four.
  follow([:new_range(6), :down, :down, :new_range(3), :undo])
}

test "the pen starts on the middle row of a saved or linked tune's range" {
  set_time_limit(120s)
  (top, middle) = each((0, 0), (1, 1), (8, 4), (15, 8), (16, 8))
  tab = open_tab("/")
  set_top(tab, top)
  tab.reload()
  expect is_on_row(pen_y(tab), y_of_row(middle, top))
  friend = open_tab(copy_link(tab), browser: "friend")
  expect is_on_row(pen_y(friend), y_of_row(middle, top))
}
