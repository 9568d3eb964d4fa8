// The whole picture. On a narrow screen it scrolls sideways.
import ../rules/song { Song }
import ./scenery { Scenery }
import ./signs { Signs }
import ./sky { Sky }
import ./staff { Staff }

pub view Stage(song: Song) {
  <div id="stage" class="landscape-{song.style.landscape.name}">
    <div class="panorama">
      <div class="scene">
        <Scenery style={song.style}/>
        <Sky song={song}/>
        <Signs chords={song.style.chords}/>
      </div>
      <Staff tune={song.tune}/>
    </div>
  </div>
}
