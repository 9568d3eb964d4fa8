// The ways to take a tune away from the page.
import browser
import icons { Icon }
import widgets/dialog
import widgets/menus
import widgets/toasts
import ../audio/recording
import ../formats/code { Piece }
import ../formats/midi
import ../state/notebook

action download_sound() {
  skip if running

  if not window.supports("OfflineAudioContext") {
    return toasts.show("This browser can't record sound.")
  }

  bytes = await recording.record(copy notebook.current, notebook.playback)
  Files.download(File([Uint8Array(bytes)], "glide.wav", type: "audio/wav"))
}

pub view ShareMenu() {
  <menus.Menu aria-label="Share" aria-busy={download_sound.running}>
    view label() {
      <Icon name={icons.share_2}/><span class="wide-only">"Share"</span>
    }
    <menus.MenuItem on.click={copy_link()}><Icon name={icons.link}/>"Copy a link"</menus.MenuItem>
    <menus.MenuItem on.click={download_sound()}>
      <Icon name={icons.audio_lines}/>"Download the sound"
    </menus.MenuItem>
    <menus.MenuItem on.click={download_midi()}>
      <Icon name={icons.piano}/>"Download as MIDI"
    </menus.MenuItem>
  </menus.Menu>
}

fn download_midi() {
  bytes = midi.encode(notebook.current, notebook.playback)
  Files.download(File([Uint8Array(bytes)], "glide.mid", type: "audio/midi"))
}

action copy_link() {
  skip if running

  (address, _) = window.location.href.cut('#')
  piece = Piece { song: notebook.current, playback: notebook.playback }
  if await Clipboard.write("{address}#{code.encode(piece)}") {
    toasts.show("Copied. The whole tune is in the link.", kind: :success)
  } else {
    toasts.show("This browser wouldn't copy the link.", kind: :warning)
  }
}

action keep_guest() {
  skip if running

  if notebook.has_own {
    if not await dialog.confirm(
      "Replace your saved tune with this one?",
      accept: "Replace",
      is_destructive: true,
    ) {
      return
    }
  }

  notebook.keep_guest()
}

pub view GuestNotice() {
  <div class="alert warning row">
    "This is a shared tune. Changes to it aren't saved unless you keep it."
    <button class="small" on.click={keep_guest()}>"Keep it"</button>
    if notebook.has_own {
      <button class="small" on.click={notebook.leave_guest()}>"Back to my tune"</button>
    }
  </div>
}
