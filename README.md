# A Tune From a Glide

This page is for someone who can imagine a tune's shape without knowing its notes. You sketch a hang
glider's flight over eight hills of chords, and the page turns the line into a melody that you can
sing. It synthesizes the sound, plays the tune in a loop, and writes it on a staff. A tune is eight
bars of 4/4, on a piano's white keys.

The page is written in Stet, whose pages are experimental, and has been tried only in Chromium.

    stet run --watch    # serves the page, and prints its address
    stet test           # runs the tests, and needs Chromium
    stet prove          # proves the claims

## Make a first tune

Press **Play**, and drag across the sky. Higher in the sky is higher in the voice, steep slopes and
bends make quick notes, and lifting the pen leaves a breath. This example uses the keyboard, so on a
first visit you'll get exactly these notes.

1. Press **Clear**, and then press Tab until the pen appears in the sky, on the G4 row.
2. Press Enter to put the pen down. Press Right four times, Down twice, Right four times, Down twice
   and Right four times. Press Enter to lift it.
3. The line ends on the C4 row, but the tune ends on D4, which suits the second hill's G chord.
   Press that chord, and choose **C major**.

| | Bar 1 | Bar 2 |
|-|-|-|
| After step 2 | half G4, half E4 | half D4, half rest |
| After step 3 | half G4, half E4 | half C4, half rest |

From there, you can shape the tune in several ways.

- **Draw** replaces any stretch of the line, **Bend** pulls it up or down, **Erase** leaves a rest,
  and **Pin** keeps the notes that you like. **New take** sings the same line another way.
- **Note** does just what it's told, whatever the chord prefers. Press above or below a note to
  choose it. Then drag it up or down, **Split** it in two, or **Join** it to the next. Their keys
  are T, X and J.
- A hill's chord opens a menu, which changes that chord or copies its bar to another.
- Below the picture, you can set the landscape, the rhythm, the sound and the singer's *limits*,
  which are a range and a largest leap.
- Your browser saves the tune, and **Share** gives a link, a WAV file or a MIDI file.
- **How it works** lists the keys.

## What is proved

### Every tune

Every tune keeps these rules, even one from a link. They're checked at every change, and it's proved
that the check accepts just the tunes that keep them, and that there's no way round it.

- Every note is within the range, and no leap is over the limit, even across a breath. The leap back
  to the start counts while its switch is on and the first and last bars both have notes.
- Between breaths, the tune steps down only where the line has sunk to its lowest since the last
  note began, and up only where it has climbed to its highest. So a rising stretch never has a
  falling step, and notes that begin on a level one share a pitch.
- Notes sound just where the line is drawn, one at a time, and none crosses a bar line.

The rest are proved of the code itself.

### Pins, and how far a change reaches

- **A pin holds a note's pitch, place and length, and the line beneath it.** No tool or setting
  changes those, except that Note may, and that a new range lays that line level on the pin's row.
  New limits move no other part of the line.
- A new line or new limits are refused only if no tune in any rhythm could keep the rules and the
  pins with the line that they'd leave. With nothing pinned they're never refused, and new chords or
  a new rhythm never are.
- **A stroke or a copy spreads only from note to note.** Going outward from the stretch that was
  redrawn, once a note wholly outside it stays, so does every note beyond. That stretch is a copy's
  bar, or runs from the line's first change to its last. The last note and the first are neighbors
  if the new tune limits the leap between them.
- A new chord on one hill changes only the pitches of that bar's unpinned notes.

### The tools

- **Draw** puts the line where the pen passed the middle of each eighth note, and leaves a breath
  where it's lifted, except beneath a pin. A tap draws nothing, and a stroke that begins in a breath
  beside a phrase keeps that breath. If a drag rises from left to right, whichever way it was drawn,
  no note that begins along it is lower than an earlier one, unless a pin lies between them or is
  one of them. Draw and **Erase** change only the part of the line that they sweep.
- **Bend** moves the line under a note as far as the pen moved, up to the sky's edge. The line
  within three eighth notes moves no farther, and the rest stays. A bend that begins on a pinned
  note changes nothing.
- **Pin** pins just the notes that it sweeps, or frees them if the first one that it meets is
  pinned. It moves no note.
- **Note** makes just the notes that a move, a split or a join asks for, pins them, and changes no
  other. A dragged note moves by the number of rows nearest to the pen's own move, within the range,
  and if it ends on its old row nothing changes. The line becomes level on the note's row. Elsewhere
  it keeps its breaths and gives way only as far as it must, so a slope may be too slight to see.
- Note never panics. It refuses only to split an eighth, to join across a breath or a bar line or
  past the last note, to make a note of five or seven eighths, or to leap over the limit.
- **A copy** has exactly its original's notes, pins, breaths, line and chord, and any pins that its
  bar already had. The original never gives way. The other bars keep their line and chords, gain no
  pins, and keep their notes if they all can. A copy is refused only if it would change a pinned
  note or its line, or if no choice of the other bars' unpinned notes could join it up. So a bar
  can't go beside itself if the step back to its start would break a rule.
- **The keyboard's pen** starts on the middle row. In a new range it takes the row nearest its place
  in the sky. Either way, the upper row wins a tie. Working out that place is only tested.

### Pitches, sound and files

- Each pitch and step has a cost, and for a given rhythm the search finds the cheapest pitches that
  keep the rules. A step to the next key costs less than any leap. On beats 1 and 3, a chord note
  costs less than a note outside the chord if it's at least as near the line, or less than a key
  from it. A pitch that the note had before a change elsewhere may cost less still.
- Notes and rests fill each bar exactly, and the bars hold just the tune's notes. The melody that's
  handed to the player, the recorder and the MIDI writer is just those notes, each once, at its
  pitch, place and length. The Canyon swings its off-beats.
- A saved or linked tune reads back just as it was, and a WAV file's header has the right sizes and
  the sample rate that its writer was given.

The proofs cover the plain functions in rules/ and formats/, and say nothing of a call that panics.
No claim says that a note aims for the line, or that the tune takes the search's pitches, so with
nothing pinned a chant on one note would satisfy them all.

## What is only tested

Tests check that the page calls the proved functions with what you did, and draws, plays and saves
their answers. They also cover how wide each named leap is, the accompaniment, the bytes of a MIDI
file, and that composing and copying don't panic. They measure each note of the opening tune in a
recording, but nobody has judged the sound by ear, or tried a real phone or screen reader.

None of the rules below is proved, and nearly all of them have tests.

### How tunes turn out

- The rhythm follows the bends, the notes stay near the line, and wide leaps are rare. Over 42
  flights in each landscape and rhythm, at least nine in ten strong beats have a chord note. Costs
  are added up, so one may leave its chord for a smoother tune. Two thirds of the moves are steps in
  the default rhythm, and two fifths in the calm one, which has fewer notes for the same climb.
- After a new chord on one hill, at least four in five of its strong beats get a note of that chord.
  A level stretch that runs into the next bar can't move.
- Unpinned notes beside a stroke or a copy prefer to stay, but may move to suit it. A note that
  stays at the very edge of the stretch stops the change too, unless its old step is against the new
  line. A landscape, a rhythm, new limits and New take refit the whole tune.
- If a pin is out of reach, the page tries quicker notes in just the bars that need them.
- The leap back to the start may flatten the ends of a long climb, and the page then says so.
- New take tries 30 variations, and says so if they all sound the same.

### Working on the page

- A refused change, such as erasing everything between two distant pins or choosing a range that
  leaves one out, is explained and changes nothing. A stroke or a move that the rules would refuse
  looks so before the pen is lifted. A bend on a pinned note is explained when the pen is lifted.
- No stroke but Pin's pins a note. The page says when it has copied a bar, and the two bars aren't
  tied together afterwards. A change is heard in the loop as it plays.
- The chosen note is marked, sounded and given to a screen reader. It stays chosen while a note
  begins in its place, until you press on a breath or pick up another tool. A move sounds each row,
  even one that would be refused. Split sounds the note that it chooses, and Join is silent.
- A move that hasn't been set is dropped by Split, Join, another tool or any change to the tune.
- Up and Down move the keyboard's pen one row, as far as the ends of the range. It goes to the row
  of a note that it takes hold of, and moves with it.
- A hill's menu works by pointer, touch and keyboard, names each choice, and fits 320 pixels. Its
  chords come before its bars. Up opens it at the last chord, and typing a number goes to that bar.
- On a narrow screen the picture follows the glider, until you touch it, open a hill's menu, or work
  the pen by keyboard. That hill or the pen then comes into view, and the picture waits until play
  is next started.

### Keeping your work

- Each change to the tune is one step of Undo, and anything that leaves the tune as it was is none.
  Undo goes back 200 steps, until the page is reloaded or another tab saves. A held key adds only
  one step.
- A link never replaces your saved tune unless you press **Keep it**. Until then it has its own
  Undo, and your changes are in the page's address, so a reload keeps them and Back returns to them.
- Keep it is one step of your own Undo, even if only the sound differs, and it's the only step that
  carries the instrument, the tempo and the chord switch. Redo brings back the sound that Undo
  replaced.
- A saved tune that can't be read is reported, and the opening tune is shown. At the first change
  it's set aside in the browser's storage, as `piece.unread`.
- An older link or saved tune may step against a turn in the line beneath a held note. It opens with
  all its notes, and that turn is leveled.

## Known limits

- Only a pin is sure to keep a note, since a change may spread through any number of unpinned ones.
  Pin both bars to keep a repeat.
- A copy may flatten a bar beside it, and the page says only that it copied.
- New limits, even looser ones, may rewrite an unpinned copy.
- The line is read once for each eighth note, so a smaller wiggle is neither shown nor sung.
- On a slow device with a wide range, the page may miss some of a quick stroke's points, so the line
  strays from the pen's path.
- A screen reader gets the range's thumbs as numbers, and isn't told the lifted pen's row.
- A faster tempo doesn't shorten a note that has begun.
- Repeated refusals pile up over the sky on a phone.
- Choosing an instrument in a second tab empties the first tab's Undo.
- A crash of the browser may lose the last minute's changes.

## The code

| In site/src | What's there |
|-|-|
| rules/ | Plain functions and their claims. Start with tune.stet, compose.stet and song.stet |
| rules/tools/ | What a stroke of Draw, Bend, Erase or Pin does |
| rules/refusal.stet | Each reason for refusing a change, and its words |
| rules/proofs/, formats/proofs/ | The longer proofs |
| state/ | The open tune and its history, the pen and its work, and the player |
| views/ | The picture and the controls |
| audio/ | The synthesizer |
| formats/ | Links, MIDI and WAV |

The page uses Stet's look, icons, dialog, menus, toasts, tooltips, shortcuts, range slider and undo.
No other ready-made part fits, since it has no table, tabs or list to sort. The bars to copy to
aren't in the menus' `Submenu`, since on a narrow screen that opens over the chords as the pointer
passes.
