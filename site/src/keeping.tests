// Undoing and redoing "Keep it", which is the one step that has a sound.
import random
import test_tabs { BrowserTab, css, open_tab }
import ./helpers { bars, copy_link, melody, opening_melody }

with test_tabs

fn pressed(tab: BrowserTab, within: Str) -> Text {
  tab.attribute(css("{within} [aria-pressed=true]"), "aria-label")
    else tab.texts(css("{within} [aria-pressed=true]")).join("")
}

fn style(tab: BrowserTab) -> Text {
  "{pressed(tab, "[aria-label=Rhythm]")} {pressed(tab, ".landscapes")}"
}

fn sound(tab: BrowserTab) -> Text {
  chords = if tab.is_checked("Play the chords") { "chords" } else { "no chords" }
  "{pressed(tab, "[aria-label=Instrument]")}, {tab.value("Tempo")}, {chords}"
}

// A link to the opening flight, on Music box at 60 bpm with the chords on.
fn link_to(landscape: Str) -> Text {
  friend = open_tab("/", browser: landscape)
  friend.click(landscape)
  friend.click("Music box")
  friend.type("Tempo", "60")
  copy_link(friend)
}

fn keep(tab: BrowserTab, link: Str) {
  tab.visit(link)
  tab.click("Keep it")
  tab.click("Replace")
}

test "undoing Keep it brings back one's own sound, and the step before it leaves that alone" {
  link = link_to("Peaks")
  tab = open_tab("/")
  tab.click("Lively")
  tab.click("Flute")
  tab.type("Tempo", "160")
  tab.click("Play the chords")
  own = bars(tab)
  keep(tab, link)
  tab.click("Undo")
  expect bars(tab) == own and style(tab) == "Lively Meadow"
  expect sound(tab) == "Flute, 160, no chords"
  tab.click("Redo")
  expect style(tab) == "Flowing Peaks" and sound(tab) == "Music box, 60, chords"
  tab.click("Undo")
  tab.click("Undo")
  expect style(tab) == "Flowing Meadow" and sound(tab) == "Flute, 160, no chords"
  tab.reload()
  expect sound(tab) == "Flute, 160, no chords"
}

test "Keep it is a step even if only the sound differed" {
  link = link_to("Meadow")
  tab = open_tab("/")
  tab.click("Flute")
  keep(tab, link)
  expect sound(tab) == "Music box, 60, chords" and tab.is_enabled("Undo")
  tab.click("Undo")
  expect sound(tab) == "Flute, 104, chords" and tab.is_disabled("Undo")
}

// A plain model, which is written from README.md. A step has a sound only if it was a Keep it.
data Saved { style: Text, sound: Text }
data Step { style: Text, sound: Text? }

fn saved(tab: BrowserTab) -> Saved { Saved { style: style(tab), sound: sound(tab) } }

fn travel(edit now: Saved, edit from: List<Step>, edit to: List<Step>) {
  step = from.pop() else return
  to.push(Step { style: now.style, sound: step.sound.map(_ => now.sound) })
  now = Saved { style: step.style, sound: step.sound else now.sound }
}

test "Undo and Redo change the sound just where they cross a Keep it, whatever else is done" {
  set_time_limit(120s)
  links = [link_to("Peaks"), link_to("Meadow")]
  tab = open_tab("/")
  tab.click("Flute")

  // A page is slow to open, so there are a few long runs and not many short ones.
  var dice = random.new(u64(each(0..3)))
  var now = saved(tab), past = List<Step>(), future = List<Step>()
  for _ in 0..60 {
    match dice.below(9) {
      0 | 1 => {
        tab.press("ctrl+z")
        travel(edit now, edit past, edit future)
      }
      2 | 3 => {
        tab.press("ctrl+shift+z")
        travel(edit now, edit future, edit past)
      }
      4 | 5 => {
        tab.click(["Flute", "Music box", "Play the chords"][dice.below(3)])
        now.sound = sound(tab)
      }
      choice => {
        is_keep = choice > 6
        if is_keep {
          keep(tab, links[dice.below(2)])
        } else {
          tab.click(["Calm", "Moor"][dice.below(2)])
        }

        if saved(tab) == now { continue }
        past.push(Step { style: now.style, sound: if is_keep { now.sound } else { none } })
        future.clear()
        now = saved(tab)
      }
    }

    expect saved(tab) == now
    expect tab.is_disabled("Undo") == past.is_empty()
      and tab.is_disabled("Redo") == future.is_empty()
  }
}

test "with nothing saved, Keep it asks no question, and one Undo gives the opening tune" {
  tab = open_tab(link_to("Peaks"))
  tab.click("Lively")
  lively = bars(tab)
  tab.click("Undo")
  expect bars(tab) != lively and style(tab) == "Flowing Peaks"
  tab.click("Redo")
  expect bars(tab) == lively and style(tab) == "Lively Peaks"
  tab.click("Keep it")
  expect not tab.is_visible("Replace") and not tab.is_visible("Keep it")
  expect bars(tab) == lively and sound(tab) == "Music box, 60, chords"
  tab.click("Undo")
  expect melody(tab) == opening_melody and style(tab) == "Flowing Meadow"
  expect sound(tab) == "La la, 104, chords" and tab.is_disabled("Undo")
}
