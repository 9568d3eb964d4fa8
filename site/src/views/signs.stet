// Each hill's chord, which is also the menu that changes it or copies its bar.
import widgets/menus
import ../rules/chord { Chord }
import ../rules/line { Bar, bar_count }
import ../rules/style { Chords }
import ../state/player
import ../state/studio
import ./layout { bar_width, left_of_bar, percent_across }

// Up opens a menu at its last item. Once it has, this goes on to the last chord, so that the copies
// don't put that any farther away.
fn focus_last_chord() {
  await sleep(0s)
  Window.focus("chord-{Chord.all.size - 1}")
}

pub view Signs(chords: Chords) {
  for bar, chosen in chords key bar {
    <div class="post" style.left="{percent_across(left_of_bar(bar) + bar_width / 2.0)}%">
      <menus.Menu
        id="sign-{bar}"
        class="sign"
        aria-label="Bar {bar + 1}: {chosen.label}"
        on.keydown.up={await focus_last_chord()}
      >
        view label() { {chosen.symbol} }
        <StayInView bar={bar}/>
        for option in Chord.all {
          <menus.RadioItem
            id="chord-{Int(option)}"
            aria-label={option.label}
            checked={option == chosen}
            on.click={studio.set_chord(bar, option)}
          >
            <span>{option.label}</span><small>{option.spelling()}</small>
          </menus.RadioItem>
        }
        <hr/>
        <Copies from={bar}/>
      </menus.Menu>
    </div>
  }
}

// A menu draws this only while it's open, however it was opened. By then the picture may have
// followed the glider away from the hill that had the focus.
view StayInView(bar: Bar) {
  task hold_picture {
    player.stop_following()
    Window.scroll_into_view("sign-{bar}")
  }
}

// These aren't in a submenu, which would open over the chords on a narrow screen.
view Copies(from: Bar) {
  <div class="copies" role="group" aria-label="Copy bar {from + 1}">
    <small aria-hidden="true">"Copy bar {from + 1} to bar"</small>
    for to in 0..bar_count {
      if to == from {
        // A gap keeps each bar in the same place in every menu.
        <div></div>
      } else {
        <menus.MenuItem aria-label="Copy to bar {to + 1}" on.click={studio.copy_bar(from, to)}>
          "{to + 1}"
        </menus.MenuItem>
      }
    }
  </div>
}
