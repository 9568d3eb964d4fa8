import ./line { Bar, Slot, slots_per_bar }
import ./pitch { Pitch, pitch_name }

// The lengths that one written note can have.
pub table Length | slots: Int | label: Str {
  eighth         | 1          | "eighth"
  quarter        | 2          | "quarter"
  dotted_quarter | 3          | "dotted quarter"
  half           | 4          | "half"
  dotted_half    | 6          | "dotted half"
  whole          | 8          | "whole"
}

pub data Note { key start: Slot, length: Length, pitch: Pitch, is_pinned: Bool = false }

pub fn Note.description(self) -> Text { "{@length.label} {pitch_name(@pitch)}" }

// The first slot after the note.
pub fn Note.end(self) -> Int { @start + @length.slots }

pub fn Note.covers(self, slot: Int) -> Bool { @start <= slot < @end() }

// Whether it covers any slot from `first` to `last`.
pub fn Note.sounds_in(self, first: Int, last: Int) -> Bool { @start <= last and first < @end() }

pub fn Note.bar(self) -> Bar { @start / slots_per_bar }
