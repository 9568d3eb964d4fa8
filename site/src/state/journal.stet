// The steps that Undo and Redo go through. Most change only the song, and leave the sound as it is.
import extra/undo { History }
import ../formats/code { Piece }

const undo_steps = 200

// `era` counts the steps so far that replaced the whole piece, so two versions differ in it just if
// such a step lies between them.
data Version { piece: Piece, era: Int }

pub type Journal { history: History<Version>, era: Int = 0 }

pub fn Journal.new() -> Journal {
  Journal { history: History<Version>.new(max_steps: undo_steps) }
}

pub fn Journal.can_undo(self) -> Bool { @history.can_undo() }
pub fn Journal.can_redo(self) -> Bool { @history.can_redo() }
pub fn Journal.clear(edit self) { @history.clear() }

pub fn Journal.record_new_song(edit self, before: Piece) {
  @history.record(Version { piece: before, era: @era })
}

pub fn Journal.record_new_piece(edit self, before: Piece) {
  @record_new_song(before)
  @era += 1
}

// These give the piece to show in place of `now`, or none if there's no step to take.
pub fn Journal.undo(edit self, now: Piece) -> Piece? {
  var version = Version { piece: now, era: @era }
  if @history.undo(edit version) { @arrive_at(version, now) } else { none }
}

pub fn Journal.redo(edit self, now: Piece) -> Piece? {
  var version = Version { piece: now, era: @era }
  if @history.redo(edit version) { @arrive_at(version, now) } else { none }
}

fn Journal.arrive_at(edit self, version: Version, now: Piece) -> Piece {
  if version.era == @era { return Piece { ..now, song: version.piece.song } }
  @era = version.era
  version.piece
}
