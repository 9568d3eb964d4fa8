# A Tune From a Glide

Sketch a hang glider's flight over eight hills of chords, and the page turns the line into a melody
that you can sing. It synthesizes the sound, flies the glider round the loop, and writes the tune on
a staff. It's written in Stet, whose pages are experimental, and has been tried only in Chromium.

    stet run --watch    # serves the page, and prints its address
    stet test           # needs Chromium
    stet prove

## How to use it

Press **Play**, and drag across the sky. Steep slopes and bends make quick notes, and lifting the
pen leaves a breath. Draw over any stretch to replace it.

- **Bend** pulls part of the line up or down, **Pin** keeps the notes that you like, and **Erase**
  leaves a rest. **New take** sings the same line another way.
- **Note** does just what it's told, whatever the chord prefers. Press above or below a note to
  choose it. Then drag it up or down, **Split** it in two, or **Join** it to the next. Their keys
  are T, X and J.
- Choose a landscape for its chords and accompaniment, or press a hill's chord to change it.
- To repeat a bar, press its hill's chord and copy it to another bar. That bar gets its notes, pins,
  breaths, line and chord, and the two aren't tied together afterwards. It's one step of Undo.
- Set the singer's range and largest leap below the picture.
- The tune is saved in your browser. **Share** gives a link, a WAV file or a MIDI file.
- **How it works** lists the keys. You can draw with the keyboard too. Its pen sits on a note's
  row, and Up and Down move it one row, as far as the ends of the range.

## The rules, and how they're kept

### Proved

**Every tune** that the page can have, even one that came from a link, keeps these:

- Every note is within the range.
- No leap is over the limit, even across a breath. The leap back to the start counts only while its
  switch is on, and the first and last bars both have notes.
- Between breaths, the tune never steps against the line. It steps down only where the line has sunk
  to its lowest since the last note began, and up only where it has climbed to its highest. So a
  rising stretch never has a falling step, and notes that begin on a level one share a pitch.
- Notes sound just where the line is drawn, one at a time, and none crosses a bar line.

Those are checked at every change, by `Tune.checked`. It's proved that the check accepts just the
tunes that keep them, and that there's no way round it. The rest are proved of the code itself.

**Drawing**

- Draw puts the line where the pen passed the middle of each eighth note, leaves a breath where the
  pen is lifted, and leaves the rest of the line alone. A tap draws nothing, and a stroke that
  begins in a breath beside a phrase keeps that breath.
- If a drag rises from left to right, whichever way it was drawn, no note that begins along it is
  lower than an earlier one, unless a pin lies between them or is one of them.
- Erase clears just the part of the line that it sweeps.
- Bend moves the line under an unpinned note as far as the pen moved, up to the sky's edge. The line
  beside it moves no farther, and only within three eighth notes.
- A bend that begins on any part of a pinned note changes nothing.
- Draw, Bend, Pin and Erase never move the line under a pin.
- Pin pins or frees just the notes that it sweeps, and moves none. It frees them if the first one
  that it meets, in the direction that it goes, is pinned. A sweep that meets none changes nothing.
- The keyboard's pen starts on the range's middle row, or the upper of two. In a new range it takes
  the row nearest its place in the sky, and the upper on a tie. Working out that place is only
  tested.

**Touching up a note**

- A move, a split or a join gives just the notes that were asked for, and pins them. No other note's
  pitch, place, length or pin changes. A move that ends on its old row changes nothing.
- It's refused only if it would split an eighth, join across a breath or a bar line or past the last
  note, make a note of five or seven eighths, or leap over the limit. It never panics.
- The line becomes level on the touched note's row, and every breath stays. Anywhere else, even
  beneath a pin, a point of the line moves only if the tune couldn't follow the line without that,
  and no farther than it has to.
- A dragged note goes to the row of the range that's nearest to the pen's own move up or down.

**Copying a bar**

- When it's made, a copy has exactly its original's notes, breaths, line and chord. Its pins are the
  original's, and any that were there already.
- The original doesn't change, and nor does any pinned note or the line beneath one. The other bars
  keep their line and chords, and gain no pins.
- If the other bars can all keep their notes, they do.
- A copy is refused only if it would change a pinned note or the line beneath one, or if no choice
  of the other bars' unpinned notes could join it up within the rules.

**Changes**

- Redrawing leaves each pinned note's pitch, place and length untouched. So do bending, erasing, a
  new take, and changing the chords, the rhythm or the limits.
- A stroke or a copy spreads only from note to note. Going outward from the stretch that was
  redrawn, once a note that's wholly outside it stays as it was, so does every note beyond. The last
  note and the first are neighbors while the leap between them is limited.
- Changing one hill's chord changes only the pitches of that bar's unpinned notes. Every note keeps
  its place and length, and the line stays.
- After a change of range, the line beneath each pin lies level on that pin's row, and the rest of
  the line stays. Changing the leap limit or its switch moves no line.
- A new line or new limits are refused only if no tune at all, in any rhythm, could keep the rules
  and the pins with the line that they'd leave. With nothing pinned they're never refused. New
  chords or a new rhythm never are.

**The choice of pitches**

The page gives each pitch and each step a cost, and searches for the tune with the lowest total.

- For a given rhythm, the search finds the cheapest pitches that keep the rules.
- On beats 1 and 3, a chord note costs less than a note outside the chord, if it's at least as near
  the line, or less than a key from it. The exception is a pitch that the note already had before a
  change elsewhere, which may cost less still.
- A step to the next key costs less than any leap.

**What leaves the page**

- Notes and rests fill each bar exactly, and the bars hold all of the tune's notes and no others.
- The melody that's handed to the player, the recorder and the MIDI writer is just the tune's notes,
  each once, at its pitch, place and length. The canyon swings its off-beats.
- A saved or linked piece reads back just as it was.
- A WAV file's header has the right sizes, and the sample rate that its writer was given.

### Where the proofs stop

- **Only a pin is sure to keep a note.** Nothing limits how long a run of changed notes beside a
  stroke or a copy can be, so pin both bars to be sure of keeping a repeat.
- The line is read once for each eighth note, so a smaller wiggle is neither shown nor sung.
- How wide each named leap is, such as a fifth, is only tested.
- The proofs cover the plain functions in rules/ and formats/. That the page calls those with what
  you did, and shows, plays and saves their answers, is tested.
- They say nothing of a call that panics. That composing and copying never do is tested, on
  generated lines.
- No claim says that a note aims for the line's height, or that the tune takes the search's pitches.
  With nothing pinned, a chant on one note would satisfy them all. That the notes stay near the line
  is tested.
- The costs are added up, so a strong beat may still leave its chord to make for a smoother tune.

### Only tested

- How whole tunes turn out. Over 42 flights in each landscape and rhythm, at least nine in ten
  strong beats have a chord note, the notes stay near the line, and wide leaps are rare. Two thirds
  of the moves are steps in the default rhythm, and two fifths in the calm one.
- That a bar's notes move to suit its new chord. Over 42 flights, at least four in five of its
  strong beats get a note of that chord.
- That the rhythm follows the bends, and that unpinned notes outside a stroke prefer to stay.
- That a note at the very edge of a redrawn stretch can stop a change too, and that a stroke pins
  nothing unless it's Pin's.
- That a bend on a pinned note is explained when the pen is lifted, and adds no step to Undo.
- That Note chooses and marks the note at the pen, sounds it, and gives it to a screen reader.
  Nobody has tried a real screen reader on it.
- That a touch-up is one step of Undo, and choosing is none. That a refused one changes nothing on
  the page and gives the right reason, and that a move looks refused before the pen is lifted.
- That a copy is one step of Undo, or none if it changes nothing, and is heard in the loop. That the
  page says what it did, or gives the right reason for refusing. That when some notes have to give
  way to a copy, the rest prefer to stay.
- That a hill's menu works by pointer, touch and keyboard, names each choice, and fits 320 pixels.
- That an open menu and the keyboard's pen stay on a narrow screen while the tune plays.
- That a new range and the line that it moves are one step of Undo.
- That the keyboard's pen is drawn on its row, and follows the arrows and each change of range.
- Turning a pointer's place into a time and a height, and all that's drawn.
- The accompaniment, and the bytes of a MIDI file. Generated files are read back, note by note.
- The sound. Every note of the opening tune is checked as it's played, and measured in a recording
  for its pitch, place and length. Nobody has yet judged the sound by ear.
- That old links still open with their notes, and that a link doesn't replace your own tune.
- That one Undo after Keep it brings back your whole tune with its sound, and Redo reverses that.
- That a reload, a link, another tab or a held key doesn't lose your work, as described below.

## Where the brief was silent

- **A tune** is eight bars of 4/4, on a piano's white keys.
- **The leap back to the start** is limited too, once the first and last bars both have notes. So a
  line that climbs all the way across is flattened at its ends. The page says so, and a switch lets
  that one leap off. While the first or last bar is empty, that leap is free.
- **A pin also holds the line beneath it.** The line that's shown is the one that the tune follows,
  so a rising drag across a high pin may come down from it. Lifting the pen on a pin leaves no
  breath. To bend a pinned note, unpin it first. Only Note or a new range can move that line.
- **The line gives way to a touch-up by as little as it can,** so a step beside a touched note may
  lie on a slope that's too slight to see.
- **The chosen note** stays chosen while a note begins in its place, even after Undo or New take.
  Pressing on a breath or picking up another tool leaves nothing chosen.
- **A move that hasn't been set** is dropped by Split, Join, another tool or any change to the tune.
  A row that would be refused still sounds. Split sounds the note that it chooses, and Join is
  silent.
- **The keyboard's pen** goes to the row of a note that it takes hold of, and moves with it.
- **The calm rhythm** has fewer notes to cover the same climb, so it leaps more. That two fifths of
  its moves are steps is enough.
- **When pins and the other rules disagree, the change is refused** and explained. That happens if
  you erase everything between two distant pins, or choose a range that leaves one out. First the
  page tries quicker notes, in just the bars that need them.
- **A new chord on one hill** moves that bar's notes only as far as the rules and the notes on each
  side allow, so a level stretch that runs into the next bar stays. It's one step of Undo. A
  landscape, a rhythm, new limits and New take refit the whole tune.
- **A copy redraws a bar, so it leaves that bar's pins untouched.** It's refused unless it has the
  same note in each pin's place, over the same line. Such a note stays pinned, even if its original
  isn't.
- **A copy and its original never give way.** If the tune keeps the rules with the copy in it, no
  other bar changes. Otherwise the other bars' unpinned notes are refitted, as after a stroke. If
  that can't join the copy up, it's refused and explained. So a bar can't be copied next to itself
  if the way from its last note to its first leaps too far, or goes against the line.
- **A hill's menu** has its chords, and then the bars to copy to. Typing a bar's number goes to it.
  Up still opens the menu at its last chord.
- **On a narrow screen the picture follows the glider,** until you touch it, open a hill's menu, or
  move, put down or lift the pen by keyboard. That hill or the pen is brought into view, and the
  picture then waits until play is next started. Share's menu isn't in the picture, and doesn't
  stop it.
- **New take** tries 30 variations. If they all sound the same, it says that none turned up.
- **Unpinned notes beside a stroke** prefer to stay, but may move to suit it. The stretch that was
  redrawn is a copy's bar, or runs from the first place where the line changed to the last. A note
  at its edge that stays stops the change too, unless its old step is against the new line. Whether
  a change may go round the loop depends on the tune that it leaves.
- **A link** never replaces your saved tune unless you choose to keep it. Until then, your changes
  to it are in the page's address, so a reload keeps them and Back returns to them.
- **A crash of the browser** may lose the last minute's changes.
- **A saved tune that can't be read** is reported, and the opening tune is shown. At the first
  change it's set aside in the browser's storage, as `piece.unread`.
- **Undo** goes back 200 changes, until the page is reloaded or another tab changes the tune. A
  shared tune has its own steps, and keeping it is one step of yours, even if only its sound
  differs. Undoing that step brings back your instrument, tempo and chord switch too, and Redo
  brings back the sound that Undo replaced. Other steps leave the sound alone.
- **An older link or saved tune** may step against a turn in the line beneath a held note. It opens
  with all its notes, and that turn is leveled.

## Known limits

- On a slow device with a wide range, the page may miss some of a quick stroke's points, so the line
  strays from the pen's path.
- A copy may flatten a bar beside it, and the page says only that it copied.
- New limits, even looser ones, may rewrite an unpinned copy.
- A screen reader gets the range's thumbs as numbers, and isn't told the lifted pen's row.
- A faster tempo doesn't shorten a note that has begun.
- Repeated refusals pile up over the sky on a phone.
- Choosing an instrument in a second tab empties the first tab's Undo.

## The code

| In site/src | |
|-|-|
| rules/ | Plain functions and their claims. Start with tune.stet, and then compose.stet |
| rules/proofs/, formats/proofs/ | The longer proofs |
| state/ | The open tune and its history, the pen and the player |
| views/ | The picture and the controls |
| audio/ | The synthesizer |
| formats/ | Links, MIDI and WAV |

It uses Stet's look, icons, dialog, menus, toasts, tooltips, shortcuts, range slider and undo. No
other ready-made part fits, since the page has no table, tabs or list to sort. The bars to copy to
aren't in the menus' `Submenu`, since on a narrow screen that opens over the chords as the pointer
passes.
