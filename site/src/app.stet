import ./rules/flights { opening_song }
import ./views/stage { Stage }

view Page() {
  <main>
    <header class="masthead">
      <hgroup>
        <h1>"A Tune From a Glide"</h1>
        <p>"Draw a flight over the hills, and hear it sung."</p>
      </hgroup>
    </header>
    <Stage song={opening_song()}/>
  </main>
}
