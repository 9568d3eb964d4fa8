// The choices, other than the line and the limits, that shape a tune.
import ./chord { Chord }
import ./line { bar_count }
import ./rhythm { Pace }
import ./variation { Variation }

pub type Chords = [Chord; bar_count]

// Each ends on a different home chord, or reaches it another way, which gives it its mood.
pub table Landscape | label: Str | mood: Str  | chords: Chords {
  meadow            | "Meadow"   | "bright"   | [:c, :g, :a_minor, :f, :c, :f, :g, :c]
  canyon            | "Canyon"   | "swinging" | [:g, :f, :c, :g, :e_minor, :f, :c, :g]
  moor              | "Moor"     | "wistful"  | [:d_minor, :c, :g, :d_minor, :f, :c, :a_minor, :d_minor]
  peaks             | "Peaks"    | "moonlit"  | [:a_minor, :f, :c, :g, :f, :d_minor, :e_minor, :a_minor]
}

pub data Style {
  landscape: Landscape,
  chords: Chords,
  pace: Pace = :flowing,
  variation: Variation = 0,
}
