// The whole picture. On a narrow screen it scrolls sideways, two bars at a time.
import ../rules/line { bar_count, slots_per_bar }
import ../rules/song { Song }
import ../state/pen
import ../state/player
import ./scenery { Scenery }
import ./signs { Signs }
import ./sky { Sky }
import ./staff { Staff }

// The width of two bars, when the panorama is at its least width in stage.css.
const page_pixels = 245

pub view Stage(song: Song) {
  live glider_page = player.sounding_slot.map(slot => slot / (2 * slots_per_bar))

  fn turn_to(page: Int) { Window.scroll("stage", page * page_pixels, 0) }

  task follow_glider {
    restart on @glider_page

    if player.is_followed and not pen.is_down and @glider_page is some(page) { turn_to(page) }
  }

  <div class="frame" on.pointerdown={player.stop_following()}>
    <div id="stage" class="landscape-{song.style.landscape.name}">
      <div class="panorama">
        <div class="scene">
          <Scenery style={song.style}/>
          <Sky song={song}/>
          <Signs chords={song.style.chords}/>
        </div>
        <Staff tune={song.tune}/>
      </div>
    </div>
    <div class="pager" role="group" aria-label="Scroll to">
      for page in 0..bar_count / 2 {
        <button class="small" on.click={turn_to(page)}>"Bars {2 * page + 1}–{2 * page + 2}"</button>
      }
    </div>
  </div>
}
