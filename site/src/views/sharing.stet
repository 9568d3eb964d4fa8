// The ways to take a tune away from the page.
import browser
import icons { Icon }
import widgets/menus
import widgets/toasts
import ../audio/recording
import ../state/studio

action download_sound() {
  skip if running

  if not window.supports("OfflineAudioContext") {
    return toasts.show("This browser can't record sound.")
  }

  bytes = await recording.record(copy studio.current, studio.playback)
  Files.download(File([Uint8Array(bytes)], "glide.wav", type: "audio/wav"))
}

pub view ShareMenu() {
  <menus.Menu aria-label="Share" aria-busy={download_sound.running}>
    view label() {
      <Icon name={icons.share_2}/><span class="wide-only">"Share"</span>
    }
    <menus.MenuItem on.click={download_sound()}>
      <Icon name={icons.audio_lines}/>"Download the sound"
    </menus.MenuItem>
  </menus.Menu>
}
