import widgets/dialog
import widgets/toasts
import widgets/tooltips
import ./audio/speaker { BrowserSpeaker, Speaker }
import ./state/commands
import ./state/notebook
import ./state/pen
import ./views/help { Help }
import ./views/settings { Settings }
import ./views/sharing { GuestNotice, ShareMenu }
import ./views/stage { Stage }
import ./views/toolbar { Toolbar }

with Speaker = BrowserSpeaker {}

view Page() {
  <main on.keydown={commands.hear(event)}>
    <header class="masthead">
      <hgroup>
        <h1>"A Tune From a Glide"</h1>
        <p>"Draw a flight over the hills, and hear it sung."</p>
      </hgroup>
      <div class="row"><Help/><ShareMenu/></div>
    </header>
    if notebook.is_guest { <GuestNotice/> }
    <Toolbar/>
    <Stage song={pen.preview}/>
    <Settings/>
    <dialog.ConfirmDialog/>
    <toasts.ToastList/>
    <tooltips.Tooltips/>
  </main>
}
