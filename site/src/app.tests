import test_tabs { css, open_tab, wait }
import ./helpers { bars, drag_through, melody, opening_melody, pin, press_all, sign, sky, written }

with test_tabs

test "a first visit shows a finished tune over eight hills" {
  tab = open_tab("/")
  expect tab.count(css(".hill")) == 8 and tab.count(css(".hill.minor")) == 1
  expect tab.texts(css(".guides text")).join(" ") == "A3 B3 C4 D4 E4 F4 G4 A4 B4 C5 D5 E5"
  expect melody(tab) == opening_melody
}

test "README.md's first tune comes out as shown" {
  tab = open_tab("/")
  tab.click("Clear")
  for _ in 0..20 {
    if not tab.is_focused(sky) { tab.press("tab") }
  }

  expect tab.is_focused(sky) and tab.is_visible(css("#cursor"))
  along = "right right right right"
  press_all(tab, "enter {along} down down {along} down down {along} enter")
  expect bars(tab)[..2] == ["half G4, half E4", "half D4, half rest"] and melody(tab) == "GED"
  tab.click(sign(2))
  tab.click("C major")
  expect bars(tab)[..2] == ["half G4, half E4", "half C4, half rest"] and melody(tab) == "GEC"
}

test "a line that can't be followed round the loop says why" {
  tab = open_tab("/")
  drag_through(tab, [(0, "C4"), (63, "C5")])
  expect tab.has_text(css(".hint"), "to loop within a fifth")
  tab.click("Limit the leap back to the start too")
  expect not tab.has_text(css(".hint"), "to loop within")
  expect written(tab, 1).starts_with("half C4") and written(tab, 8).ends_with("C5, eighth rest")
}

test "it fits a phone, where the picture scrolls and follows the glider" {
  tab = open_tab("/")
  tab.set_reduced_motion(true)
  tab.set_frame_rate(4)
  tab.resize(360, 740)
  top = tab.bounding_box(sky).y
  pin(tab, 0, 3)
  expect not tab.overflows_horizontally(css("html")) and tab.bounding_box(sky).y == top
  tab.click("Bars 7–8")
  expect 0.0 < tab.bounding_box("Bar 8: C major").x < 300.0
  tab.click("Play")
  for _ in 0..6 {
    wait(3s)
    expect 0.0 < tab.bounding_box(css("#glider .pilot")).x < 340.0
  }
}

test "it survives being used at random" {
  set_time_limit(120s)
  open_tab("/").run_random_steps(80)
}

test "the lanes above a hill are its chord's notes" {
  tab = open_tab("/")
  expect tab.count(css(".lane[d^='M230 ']")) == 5

  // The second hill is G major, and these are the rows of B3, D4, G4, B4 and D5.
  for y in [311, 259, 179, 127, 74] { expect tab.count(css(".lane[d^='M230 {y}']")) == 1 }
}
