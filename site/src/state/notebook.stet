// The piece that's open, where it's kept, and its history.
import json
import router
import storage
import widgets/toasts
import ../formats/code { Piece }
import ../rules/arrangement { Playback }
import ../rules/flights { opening_song }
import ../rules/song { Song }
import ./journal { Journal }

var own_history = Journal()
var guest_history = Journal()

// After another tab has saved, Undo here would erase its work.
live saved =
  storage.slot("piece", "", from_text: readable_code, on.outside_change: @own_history.clear())

live own = code.decode(@saved.value) else Piece { song: opening_song(), playback: Playback {} }

// A piece from a link is held apart, so that opening one can't cost someone their own.
var guest: Piece? = none

live piece = @guest else @own

pub live current = @piece.song
pub live playback = @piece.playback
pub live is_guest = @guest is not none
pub live can_undo = if @is_guest { @guest_history.can_undo() } else { @own_history.can_undo() }
pub live can_redo = if @is_guest { @guest_history.can_redo() } else { @own_history.can_redo() }

// Before the slot saves over a text that this turns down, it copies that to "piece.unread".
fn readable_code(text: Str) -> Text? {
  found = try json.try_decode<Text>(text)
  if code.decode(found) is none { none } else { found }
}

fn store(next: Piece) {
  if not @is_guest { return @saved.set(code.encode(next)) }

  // The address follows a shared tune, so that a reload or Back finds its changes.
  @guest = next
  router.replace("/#{code.encode(next)}")
}

// Makes one step of the history.
pub fn set_song(next: Song) {
  if next == @current { return }
  now = copy @piece
  edit history = if @is_guest { @guest_history } else { @own_history }
  history.record_new_song(now)
  store(Piece { ..now, song: next })
}

pub fn set_playback(next: Playback) { store(Piece { ..@piece, playback: next }) }

pub fn step_back() {
  now = copy @piece
  edit history = if @is_guest { @guest_history } else { @own_history }
  if history.undo(now) is some(next) { store(next) }
}

pub fn step_forward() {
  now = copy @piece
  edit history = if @is_guest { @guest_history } else { @own_history }
  if history.redo(now) is some(next) { store(next) }
}

task open_link {
  restart on router.fragment()

  // Only this file replaces the address, and then the right piece is already open.
  if router.arrival == :replaced { return }
  @guest = code.decode(router.fragment())
  @guest_history.clear()
  if @guest is none and not router.fragment().is_empty() {
    toasts.show("That link's tune couldn't be read. It may have been cut short.", kind: :warning)
    router.replace("/")
  }
}

pub fn leave_guest() { router.push("/") }

pub fn keep_guest() {
  if @piece != @own { @own_history.record_new_piece(@own) }
  @saved.set(code.encode(@piece))
  if not @saved.has_failed { leave_guest() }
}

pub live is_own_unreadable = @saved.is_unreadable
pub live has_own = @is_own_unreadable or not @saved.value.is_empty()
