import ./state/pen
import ./views/stage { Stage }

view Page() {
  <main on.keydown.escape={pen.cancel()}>
    <header class="masthead">
      <hgroup>
        <h1>"A Tune From a Glide"</h1>
        <p>"Draw a flight over the hills, and hear it sung."</p>
      </hgroup>
    </header>
    <Stage song={pen.preview}/>
  </main>
}
