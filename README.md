# A Tune From a Glide

Sketch a hang glider's flight over eight hills of chords, and the page turns the line into a melody
that you can sing. It synthesizes the sound, flies the glider round the loop, and writes the tune on
a staff. It's written in Stet, whose pages are experimental, and has been tried only in Chromium.

    stet run --watch    # serves the page, and prints its address
    stet test           # needs Chromium
    stet prove

## How to use it

Press **Play**, and drag across the sky. Steep slopes and bends make quick notes, and lifting the
pen leaves a breath. Draw over any stretch to replace it.

- **Bend** pulls part of the line up or down, **Pin** keeps the notes that you like, and **Erase**
  leaves a rest. **New take** sings the same line another way.
- Choose a landscape for its chords and accompaniment, or press a hill's chord to change it.
- Set the singer's range and largest leap below the picture.
- The tune is saved in your browser. **Share** gives a link, a WAV file or a MIDI file.
- **How it works** lists the keys. You can draw with the keyboard too.

## The rules, and how they're kept

### Proved

These hold for every tune that the page can have, even one that came from a link:

- Every note is within the range.
- No leap is over the limit, even across a breath.
- Along a stretch that never dips, no note is lower than an earlier one. Within a phrase, a falling
  line never steps up either, and a level one holds its pitch. The line is read once for each eighth
  note, and a note goes by the height where it begins.
- Notes sound just where the line is drawn, one at a time, and none crosses a bar line.

Those are checked at every change, by `Tune.checked`. What's proved is that the check lets nothing
wrong through, and that there's no way round it. The rest are proved of the code that does the work:

- Notes and rests fill each bar exactly, and the bars hold all of the tune's notes and no others.
- Redrawing leaves each pinned note's pitch, place and length untouched. So do bending, erasing, a
  new take, and changing the chords, the rhythm or the limits. Pinning moves no note.
- Given a rhythm and each note's options, the search finds pitches whenever any would fit.

### Only tested

- That a change is refused only because of pins. A refusal would satisfy the proofs above, so
  generated lines and gestures test this.
- That the rhythm follows the bends, and that the pitches are the best by the page's taste, which
  favors chord notes on strong beats and small steps. The search is compared with trying every
  melody of up to four notes.
- Turning a drag into a line, with its breath.
- All that's drawn, played, saved and exported. One test renders the sound and measures its pitches.
  Nobody has yet judged the sound by ear.

## Where the brief was silent

- **A tune** is eight bars of 4/4, on a piano's white keys.
- **The leap back to the start** is limited too, once the first and last bars both have notes. So a
  line that climbs all the way across is flattened at its ends. The page says so, and a switch lets
  that one leap off.
- **A pin also holds the line beneath it.** Lifting the pen over a pinned note leaves no breath.
- **When pins and the other rules disagree, the change is refused** and explained. That happens if
  you erase everything between two distant pins, or choose a range that leaves one out. First the
  page tries quicker notes, in just the bars that need them.
- **Unpinned notes outside a stroke** prefer to stay, but may move to suit it.
- **A link** never replaces your saved tune unless you choose to keep it.

## The code

| In site/src | |
|-|-|
| rules/ | Plain functions and their claims. Start with tune.stet, and then compose.stet |
| state/ | The open tune, the pen and the player |
| views/ | The picture and the controls |
| audio/ | The synthesizer |
| formats/ | Links, MIDI and WAV |

It uses Stet's look, icons, dialog, menus, toasts, tooltips, shortcuts, range slider and undo. No
other ready-made part fits, since the page has no table, tabs or list to sort.
