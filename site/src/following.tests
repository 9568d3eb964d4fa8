// On a narrow screen the picture follows the glider, but never away from what's being worked on.
import test_tabs { BrowserTab, css, open_tab, role, wait }
import ./helpers { press_all, sign, sky }

with test_tabs

const glider = css("#glider .pilot")
const pen = css("#cursor")

// At this tempo a bar takes two seconds.
fn playing_at(width: Int) -> BrowserTab {
  tab = open_tab("/")
  tab.set_reduced_motion(true)
  tab.set_frame_rate(4)
  tab.resize(width, 740)
  tab.type("Tempo", "120")
  tab.press_in("Play", "space")
  tab
}

fn is_on_screen(tab: BrowserTab, target: Str, width: Int) -> Bool {
  box = tab.bounding_box(target)
  0.0 <= box.x and box.x + box.width <= F64(width) and 0.0 <= box.y and box.y + box.height <= 740.0
}

fn expect_for_a_loop(tab: BrowserTab, targets: [Text], width: Int) {
  for _ in 0..5 {
    wait(3.5s)
    expect targets.filter(it => not is_on_screen(tab, it, width)) == []
  }

  expect tab.is_visible("Stop")
}

test "a menu that's opened by keyboard stays on the screen, and the next play is followed" {
  set_time_limit(120s)
  tab = playing_at(320)
  tab.press_in(sign(2), "enter")
  chords = ["C major", "D minor", "E minor", "F major", "G major", "A minor"].map(it => Text(it))
  copies = [1, 3, 4, 5, 6, 7, 8].map(it => role(:menuitem, "Copy to bar {it}"))
  expect_for_a_loop(tab, chords + copies, 320)
  press_all(tab, "escape space space")
  expect_for_a_loop(tab, [glider], 320)
}

test "a lifted pen that's moved by keyboard stays on the screen" {
  set_time_limit(120s)
  tab = playing_at(640)
  tab.press_in(sky, "right")
  expect_for_a_loop(tab, [pen], 640)
}
