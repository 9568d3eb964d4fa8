// Each hill's chord, which is also the menu that changes it.
import widgets/menus
import ../rules/chord { Chord }
import ../rules/style { Chords }
import ../state/studio
import ./layout { bar_width, left_of_bar, percent_across }

pub view Signs(chords: Chords) {
  for bar, chosen in chords key bar {
    <div class="post" style.left="{percent_across(left_of_bar(bar) + bar_width / 2.0)}%">
      <menus.Menu class="sign" aria-label="Bar {bar + 1}: {chosen.label}">
        view label() { {chosen.symbol} }
        for option in Chord.all {
          <menus.RadioItem
            aria-label={option.label}
            checked={option == chosen}
            on.click={studio.set_chord(bar, option)}
          >
            <span>{option.label}</span><small>{option.spelling()}</small>
          </menus.RadioItem>
        }
      </menus.Menu>
    </div>
  }
}
