import widgets/dialog
import widgets/toasts
import widgets/tooltips
import ./audio/speaker { BrowserSpeaker, Speaker }
import ./state/commands
import ./state/notebook
import ./state/pen
import ./views/help { Help }
import ./views/settings { Settings }
import ./views/sharing { GuestNotice, ShareMenu }
import ./views/stage { Stage }
import ./views/toolbar { Toolbar }

with Speaker = BrowserSpeaker {}

view Page() {
  <main on.keydown={commands.hear(event)}>
    <header class="masthead">
      <hgroup>
        <h1>"A Tune From a Glide"</h1>
        <p>"Draw a flight over the hills, and hear it sung."</p>
      </hgroup>
      <div class="row"><Help/><ShareMenu/></div>
    </header>
    if notebook.is_guest {
      <GuestNotice/>
    } else if notebook.is_own_unreadable {
      <div class="alert warning">
        "Your saved tune couldn't be read. It may be from a newer version of this page, so try "
        "reloading. If you change this tune, it takes that one's place."
      </div>
    }
    <Toolbar/>
    <Stage song={pen.preview}/>
    <Settings/>
    <dialog.ConfirmDialog/>
    <toasts.ToastList/>
    <tooltips.Tooltips/>
  </main>
}
