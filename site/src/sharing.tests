import codec
import test_tabs { BrowserTab, css, open_blank_tab, open_tab }
import ./helpers { copy_link, melody, opening_melody, pin, pinned }

with test_tabs

// A link to the opening flight among the peaks, and the melody that it has there.
fn link_from_friend() -> (Text, Text) {
  friend = open_tab("/", browser: "friend")
  friend.click("Peaks")
  friend.type("Tempo", "80")
  (copy_link(friend), melody(friend))
}

fn with_empty_sky() -> BrowserTab {
  tab = open_tab("/")
  tab.click("Clear")
  tab
}

test "the tune, its pins and its sound outlast a reload" {
  tab = open_tab("/")
  pin(tab, 0, 3)
  tab.click("Clear")
  tab.type("Tempo", "150")
  tab.reload()
  expect melody(tab) == "CEF" and pinned(tab) == "CEF" and tab.value("Tempo") == "150"
}

test "a friend's tune can be played with, and one's own is still there" {
  (link, theirs) = link_from_friend()
  tab = with_empty_sky()
  tab.visit(link)
  expect melody(tab) == theirs and theirs != opening_melody and tab.value("Tempo") == "80"
  tab.click("Lively")
  expect melody(tab) != theirs
  tab.click("Back to my tune")
  expect melody(tab) == ""
  tab.click("Undo")
  expect melody(tab) == opening_melody and tab.is_disabled("Undo")
}

test "keeping a friend's tune asks before it replaces one's own" {
  (link, theirs) = link_from_friend()
  tab = with_empty_sky()
  tab.visit(link)
  tab.click("Keep it")
  agrees = each(true, false)
  tab.click(if agrees { "Replace" } else { "Cancel" })
  expect tab.is_visible("Keep it") != agrees
  tab.visit("/")
  expect melody(tab) == if agrees { theirs } else { "" }
}

test "a link that's cut short says so" {
  tab = open_tab(link_from_friend().0[..200])
  expect tab.has_text(css(".toast"), "couldn't be read") and melody(tab) == opening_melody
}

test "two tabs share one tune, and neither can undo the other's work" {
  first = with_empty_sky()
  second = open_tab("/")
  second.click("Surprise me")
  expect melody(first) == melody(second) and melody(first) != "" and first.is_disabled("Undo")
}

test "the page still works when nothing can be saved" {
  tab = open_tab("/")
  tab.set_storage_full(true)
  tab.click("Clear")
  expect melody(tab) == ""
}

test "the MIDI file has the tune's tempo, pitches and lengths" {
  tab = open_tab("/")
  pin(tab, 0, 2)
  tab.click("Clear")
  tab.click("Play the chords")
  tab.type("Tempo", "120")
  tab.click("Share")
  tab.click("Download as MIDI")
  header = "4d546864 00000006 0001 0002 0060"
  tempo = "4d54726b 0000000c 00ff510307a120 9800ff2f00"
  c_then_e = "4d54726b 00000018 00c035 00903c64 60803c00 00904064 30804000 9670ff2f00"
  expect codec.hex(tab.downloads()[0].body) == (header + tempo + c_then_e).replace(" ", "")
}

test "changes to a shared tune outlast a reload" {
  tab = open_tab(link_from_friend().0)
  tab.click("Lively")
  changed = melody(tab)
  tab.reload()
  expect melody(tab) == changed
}

type Exit = back | button | other_link | broken_link | failed_save

test "however a shared tune is left, going back finds it as it was" {
  set_time_limit(120s)
  (link, _) = link_from_friend()
  tab = with_empty_sky()
  tab.visit(link)
  tab.click("Surprise me")
  tab.type("Tempo", "150")
  changed = melody(tab)
  way_out = Exit.all[each(0..5)]
  match way_out {
    :back => tab.back()
    :button => tab.click("Back to my tune")
    :other_link => tab.visit(link)
    :broken_link => tab.visit(link[..200])
    :failed_save => {
      tab.set_storage_full(true)
      tab.click("Keep it")
      tab.click("Replace")
    }
  }

  if each(false, true) { tab.reload() }
  if way_out == :back { tab.forward() } else if way_out != :failed_save { tab.back() }
  expect melody(tab) == changed and tab.value("Tempo") == "150" and tab.is_visible("Keep it")
}

test "changing a shared tune moves neither the focus nor the page, and can be undone" {
  (link, theirs) = link_from_friend()
  tab = open_tab(link)
  tab.resize(390, 500)
  tab.focus("Lively")
  top = tab.bounding_box("Lively").y
  tab.press("enter")
  expect melody(tab) != theirs and tab.is_focused("Lively") and tab.bounding_box("Lively").y == top
  tab.press("ctrl+z")
  expect melody(tab) == theirs and tab.address() == link
}

test "a broken link doesn't take Undo away from one's own tune" {
  tab = with_empty_sky()
  tab.visit("/#abc")
  tab.press("ctrl+z")
  expect melody(tab) == opening_melody
}

test "one's own steps can be undone after any look at a link, which adds none to them" {
  (link, _) = link_from_friend()
  tab = with_empty_sky()
  tab.visit(link)
  tab.click("Surprise me")
  match each(Exit.back, Exit.button, Exit.broken_link) {
    :back => tab.back()
    :button => tab.click("Back to my tune")
    else => tab.visit(link[..200])
  }

  tab.press("ctrl+z")
  expect melody(tab) == opening_melody and tab.is_disabled("Undo")
}

test "a shared tune's steps are its own, whatever another tab saves" {
  (link, theirs) = link_from_friend()
  tab = with_empty_sky()
  tab.visit(link)
  tab.click("Clear")
  open_tab("/").click("Surprise me")
  tab.press("ctrl+z")
  expect melody(tab) == theirs and tab.is_disabled("Undo")

  // Nor do they carry over to the next link.
  tab.click("Clear")
  tab.visit(link)
  expect melody(tab) == theirs and tab.is_disabled("Undo")
}

test "Undo brings back a tune that was replaced by a shared one" {
  tab = with_empty_sky()
  tab.visit(link_from_friend().0)
  tab.click("Keep it")
  tab.click("Replace")
  tab.press("ctrl+z")
  expect melody(tab) == ""
}

// Opens the page in a browser that has this text saved as its tune.
fn with_saved(text: Str) -> BrowserTab {
  tab = open_blank_tab()
  tab.store(:local, "piece", text)
  tab.visit("/")
  tab
}

fn is_kept(tab: BrowserTab, text: Str) -> Bool {
  tab.stored_keys(:local).any(name => tab.stored(:local, name) == text)
}

test "a saved tune from a newer page isn't erased by this one" {
  newer = "\"02{link_from_friend().0[4..]}\""
  tab = with_saved(newer)
  tab.type("Tempo", "90")
  expect is_kept(tab, newer)
}

test "whatever is saved and can't be read is reported, and outlasts any first change" {
  (link, _) = link_from_friend()
  whole = link[2..]
  saved = each("\"{whole[..200]}\"", "\"{whole}00\"", "\"{whole[..4]}09{whole[6..]}\"", whole, "7")
  tab = with_saved(saved)
  expect tab.has_text(css(".alert"), "couldn't be read") and melody(tab) == opening_melody
  if each(false, true) {
    tab.click("Surprise me")
  } else {
    tab.visit(link)
    tab.click("Keep it")
    tab.click("Replace")
  }

  expect is_kept(tab, saved) and tab.count(css(".alert")) == 0
}

test "a saved tune that can be read opens with no warning" {
  (link, theirs) = link_from_friend()
  tab = with_saved("\"{link[2..]}\"")
  expect melody(tab) == theirs and tab.count(css(".alert")) == 0
}
