// Writes a tune out in bars, with rests for its breaths.
import ./line { Bar, Slot, slots_per_bar }
import ./note { Length, Note }
import ./tune { Tune }

// A note, or else a rest.
pub data Symbol { key start: Int, length: Length, note: Note? }

pub fn write_bar(tune: Tune, bar: Bar) -> List<Symbol> {
  // Notes and rests fill the bar exactly, each beginning where those before it end.
  claim result.sum(symbol => symbol.length.slots) == slots_per_bar
  claim every i in 0..result.size {
    result[i].start == bar * slots_per_bar + result[..i].sum(symbol => symbol.length.slots)
  }

  // None of the bar's notes is left out, and none is made up, moved or cut short.
  claim every note in tune.notes {
    if note.start / slots_per_bar == bar {
      any symbol in result { symbol.note == note }
    }
  }

  claim every symbol in result { is_from(tune, symbol) }

  var symbols = List<Symbol>(), slot = bar * slots_per_bar
  while slot < (bar + 1) * slots_per_bar {
    invariant slot == bar * slots_per_bar + symbols.sum(it => it.length.slots)

    invariant every note in tune.notes {
      if bar * slots_per_bar <= note.start < slot {
        any it in symbols { it.note == note }
      }
    }

    symbol = symbol_at(tune, slot)
    symbols.push(symbol)
    slot += symbol.length.slots
  }

  symbols
}

spec fn is_from(tune: Tune, symbol: Symbol) -> Bool {
  note = symbol.note else return true
  tune.notes.has(note) and symbol.start == note.start and symbol.length == note.length
}

fn symbol_at(tune: Tune, start: Slot) -> Symbol {
  claim result.start == start and is_from(tune, result)
  claim start % slots_per_bar + result.length.slots <= slots_per_bar
  claim every it in tune.notes {
    if start <= it.start < start + result.length.slots { result.note == it }
  }

  note = tune.notes.first_where(it => it.start == start)
  Symbol { start, length: note?.length else longest_rest(tune, start), note }
}

fn longest_rest(tune: Tune, start: Int) -> Length {
  if rest_fits(tune, start, :whole) { return :whole }
  if rest_fits(tune, start, :half) { return :half }
  if rest_fits(tune, start, :quarter) { :quarter } else { :eighth }
}

// By custom, a rest begins at a multiple of its own length, so that it doesn't hide a beat.
fn rest_fits(tune: Tune, start: Int, length: Length) -> Bool {
  start % length.slots == 0
    and not tune.notes.any(note => start <= note.start < start + length.slots)
}
