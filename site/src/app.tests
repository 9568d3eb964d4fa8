import test_tabs { css, open_tab }
import ./helpers { melody, opening_melody }

with test_tabs

test "a first visit shows a finished tune over eight hills" {
  tab = open_tab("/")
  expect tab.count(css(".hill")) == 8 and tab.count(css(".hill.minor")) == 1
  expect tab.texts(css(".guides text")).join(" ") == "A3 B3 C4 D4 E4 F4 G4 A4 B4 C5 D5 E5"
  expect melody(tab) == opening_melody
}
