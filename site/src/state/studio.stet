// The song that's being worked on.
import ../rules/flights { opening_song }
import ../rules/song { Song }

pub var current = opening_song()

pub fn change(next: Song?) { @current = next else return }
