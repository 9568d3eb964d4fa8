// On a narrow screen the picture follows the glider, but never away from what's being worked on.
import test_tabs { BrowserTab, css, open_tab, role, wait }
import ./helpers { press_all, sign, sky }

with test_tabs

const glider = css("#glider .pilot")
const pen = css("#cursor")

// At this tempo a bar takes two seconds.
fn playing_at(width: Int, is_smooth: Bool = false) -> BrowserTab {
  tab = open_tab("/")
  tab.set_reduced_motion(not is_smooth)
  tab.set_frame_rate(1)
  tab.resize(width, 740)
  tab.type("Tempo", "120")
  tab.press_in("Play", "space")
  tab
}

fn is_on_screen(tab: BrowserTab, target: Str, width: Int) -> Bool {
  box = tab.bounding_box(target)
  0.0 <= box.x and box.x + box.width <= F64(width) and 0.0 <= box.y and box.y + box.height <= 740.0
}

fn expect_for_a_loop(tab: BrowserTab, targets: [Text], width: Int) {
  for _ in 0..5 {
    wait(3.5s)
    expect targets.filter(it => not is_on_screen(tab, it, width)) == []
  }

  expect tab.is_visible("Stop")
}

test "a menu that's opened by keyboard stays on the screen, and the next play is followed" {
  set_time_limit(120s)
  tab = playing_at(320)
  tab.press_in(sign(2), "enter")
  chords = ["C major", "D minor", "E minor", "F major", "G major", "A minor"].map(it => Text(it))
  copies = [1, 3, 4, 5, 6, 7, 8].map(it => role(:menuitem, "Copy to bar {it}"))
  expect_for_a_loop(tab, chords + copies, 320)
  press_all(tab, "escape space space")
  expect_for_a_loop(tab, [glider], 320)
}

test "a lifted pen that's moved by keyboard stays on the screen" {
  set_time_limit(120s)
  tab = playing_at(640)
  tab.press_in(sky, "right")
  expect_for_a_loop(tab, [pen], 640)
}

// The key comes after the picture has turned, which may have taken the focus out of sight.
fn expect_to_hold(tab: BrowserTab, focused: Str, key: Str, turns: Int, shown: [Text], width: Int) {
  tab.focus(focused)
  wait(4s * turns + 1500ms)
  tab.press(key)
  for _ in 0..3 {
    expect shown.filter(it => not is_on_screen(tab, it, width)) == []
    wait(4s)
  }

  expect tab.is_visible("Stop")
  press_all(tab, "escape space space")
}

test "whichever key opens a menu or moves the pen, and whenever, that comes into view and stays" {
  set_time_limit(480s)
  (width, is_smooth) = each((320, false), (320, true), (640, true))
  tab = playing_at(width, is_smooth: is_smooth)
  for bar in 1..=8 {
    opener = ["enter", "up", "down"][bar % 3]
    expect_to_hold(tab, sign(bar), opener, bar % 4, [sign(bar), css("[role=menu]")], width)
  }

  for i, key in ["right", "up", "down", "left", "enter"] {
    expect_to_hold(tab, sky, key, 1 + i % 3, [pen], width)
  }
}

test "the picture goes back to the glider as soon as play is started again, whatever stopped it" {
  set_time_limit(120s)
  tab = playing_at(320)
  match each(0..3) {
    0 => tab.press_in(sign(8), "enter")
    1 => {
      tab.focus(sky)
      press_all(tab, "right ".repeat(30) + "up")
    }
    else => tab.click("Bars 7–8")
  }

  expect not is_on_screen(tab, glider, 320)
  press_all(tab, "escape space space")
  expect is_on_screen(tab, glider, 320)
}
