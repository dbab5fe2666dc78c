# A Regatta of Phrases

Twelve boats play their way round a racecourse, and each buoy holds a short phrase of yours. A boat
repeats its phrase until its patience, the crowd or the leader moves it on, so the fleet bunches and
spreads, and neighboring phrases overlap in changing ways. The page synthesizes its own sound.

- **Set sail** (or P) plays the piece. The colored stream is its whole shape, and a click jumps there.
- **Click a buoy** to write its phrase, in the grid or as text such as `C4 E4 - . G4`. While the
  text has a mistake, the phrase stays as the grid last drew it.
- **Drag a buoy up or down** to set its crowd limit, or use the arrow keys on its tag. A high limit
  gathers a pileup, and a low one makes a thin stretch.
- **Heard alone** and **Most repetitions**, under the phrase, make a clear stretch or a short stay.
  The chart shows them under a buoy's tag, as "alone" and "×4". The Narrows is a preset with both.
- **Key change**, beside Laps, lifts or sinks the piece each time round.
- **A red zigzag** joins two phrases that could be heard together and would be harsh. Choose either
  to bring its zigzags forward, and see the notes that are to blame.
- One piece is kept in your browser, and is the same in every tab. You can send it as a link, or
  save it as MIDI. Opening another, from a link or a preset, asks before it replaces yours.
- **Undo** takes back the last thousand edits, whichever tab made them, until you leave the page.

It's written in Stet, whose pages are experimental, and has been tried only in Chromium.

    stet run --watch       # serves the page
    stet test --scripts    # needs Node 22.15 or later, and Chromium
    stet prove
    stet build && SITE=site/tmp/site slow/background.mjs    # takes 80 seconds

## Clear stretches

Each buoy has two settings. Both are off at first, and in a link or a kept piece from before them.

- **Heard alone.** No boat plays there while any is behind it, and none plays beyond it until all
  have sailed on from it. A boat counts as at the buoy that it's bound for, on every lap and across
  the start. Early boats wait in silence, and go in as they came on the pulse that the way clears.
  Echoes may ring over.
- Such a phrase is checked for harshness only against itself. Two others are a pairing only if the
  lead lets them meet with no such buoy between them, by either way round if there's a second lap.
- **Most repetitions** is from 1 to 16, for each boat on each visit. A boat may leave sooner, and
  sails on once it has finished that many. If the lead holds it, it rests in silence and gives up
  its place, though for the lead it's still there. It sails within a pulse of the lead allowing it.
- **The fleet takes both where it is,** and each boat first finishes its repetition. Then one that
  may not play there yet sails on or waits, and keeps its count. One that has reached a lowered
  number plays no more on that visit, and a resting boat never does, whatever the number becomes.

The ticket left these open, and they've since been settled as they were built.

- A resting boat isn't part of the crowd that sways the others.
- A boat that's waiting when its number is lowered rests on the next pulse, and sails from there.
  So a number that's lowered and put back during a pause changes nothing.
- If a buoy is made heard alone while it's playing, the boats behind it don't stop for the rest of
  that repetition. That would be another reason to wait.
- The numbers are listed from Off down to 1, so that the arrow keys never pass through a lower one
  than was meant, which could put boats to rest.
- A boat that's kept quiet by several buoys is shown as keeping quiet for the first to be heard.

## A new key for each lap

**Key change** is from −7 to +7 semitones. It's 0 in the presets, and in a link or a kept piece from
before it.

- A boat plays its first lap as written, its second moved by that much, and its third by twice that.
  It goes by its own lap, and keeps its own octave on top. No note is folded back.
- Only pitches move. The same boats strike on the same pulses, and hold their notes as long.
- The grid, the text under it and the sound of a note that's drawn are all as written.
- With one lap, the setting keeps its number and does nothing.
- **The fleet takes it where it is.** Each boat finishes its repetition in the key that it began in.

The ticket left these open, and they've since been settled as they were built.

- **Harshness is checked in the keys that are heard.** Boats on either side of the start are a key
  change apart, so that can add a zigzag or take one away. Two phrases that can meet both within a
  lap and across the start are checked and listed both ways, and have one zigzag if either is harsh.
- A note that's to blame across the start is named as it's written, and then as it's moved against
  the other phrase, as in "C (as C#) against C".
- The numbers are listed from +7 down to −7, so that the up arrow lifts the key. Each one that the
  arrow keys choose is a step to undo.

## What the brief left open

- **A crowd limit caps how many boats play at a buoy.** The rest wait outside its ring in silence,
  and go in as they came. If all twelve always played, no stretch could be thin.
- **Harsh** means that two phrases, lined up in their worst way, make a semitone, a tritone or a
  major seventh, in any octave, on at least a quarter of the pulses on which either has a note,
  struck or held. The worst way is the one with the greatest share. Less than a quarter is "tangy",
  and no clash is "sweet". A phrase is checked against itself too, unless its limit is 1. The check
  leaves out the notes' echo.
- **The marks are for the piece as it now stands.** After an edit, an old phrase or key, two boats
  at a buoy whose limit has just become 1, or a boat that now has to keep quiet, may be heard
  unchecked for the rest of one repetition.
- **For the lead, a boat counts as at the buoy that it's bound for,** and a moored one as at the
  first. So with a lead of 1, the leader can be playing C while the last boat is still sailing to B.
- **A race ends** after one to three laps. Its luck comes from the piece's "wind", so a piece always
  plays the same way from the start.
- **An edit takes effect during a race,** but each boat first finishes the repetition that it's in.
  The fleet goes back to the start if you add, remove or reorder buoys, choose a lead that it's
  already past, or change the laps once a boat has reached the old finish or the new one. A new
  tempo applies from the next pulse, even to a note that's being held. Opening a piece, or editing
  after the finish, lines the fleet up afresh.
- **The stream and the total time lag behind an edit,** so that the pulse can hold. They're exact
  within five seconds of the last one, playing or paused. Until then, a click on the stream goes to
  the place on the course that it shows.
- **A jump back after an edit** plays the piece as it's now written, from where the fleet is as far
  round as it was at the point that you clicked. The stream is redrawn to match.
- **A pause may drop one pulse's notes,** and a held note isn't struck again after a pause or a
  jump.

## Limits on keeping a piece

- A browser that's killed may lose the latest edits.
- A kept piece that can't be read gives way to Morning Harbor without a word.
- Two links that are opened at the same moment may both show one piece.
- Typed notes reach another window only once they're entered or their field is left.

## Presses, scrolls and the window

A press changes only what it was aimed at, and a scroll changes nothing.

- **A press in the grid writes or erases the note that was pressed.** A drag goes by how far the
  pointer has moved since, even if the page moves under it, so only a move up or down retunes. A slip
  of up to 3 pixels, or 7 by touch, isn't a move.
- **A swipe that scrolls** leaves the piece, the place in it and Undo alone, and sounds no note. So
  does a touch that only stops the page coasting. On a slider, the stream or the grid, a finger
  therefore acts once it lifts, or has gone 16 pixels sideways. A buoy or a phrase's grip is dragged
  and doesn't scroll, and nor does the grid on a device whose main pointer is a mouse.
- **A note that's drawn sounds then or not at all.** A browser allows no sound until a finger has
  first lifted, so a drag that's the first touch on the page is silent.
- **After a change of size,** the page is in view, and no longer than a fresh one with the same buoy
  chosen. Otherwise it keeps any room that's in view, so that a buoy stays under the pointer when
  choosing it shortens the page.

## Playing to the finish

A race that's been started plays to its finish unless it's stopped, and then stays stopped.

- **The music stops as the last boat comes home,** or at a jump to the very end. However soon an edit
  follows, it's kept, and only lines the fleet up. One that sends the fleet back during a race plays
  on, with its notice.
- **A piece plays behind another tab just as it does in front,** however long its silences, and
  they're truly silent. The pulse goes by the audio clock when the browser holds back its timers.
- **A browser may freeze a hidden page outright,** to save power or memory, and is likeliest to on a
  phone or while the page is silent. The race then stops where it is, and goes on from there when
  its tab is shown. If the browser discards the page, the piece is kept, but not the place in it.

## The rules

These are **proved**, for every piece and every pulse.

- **Order.** Boats visit the buoys in order, and play at least one whole repetition at each. None
  leaves partway through a repetition.
- **The lead.** The leader is never more than the chosen number of buoys ahead of the last boat,
  even across an edit. A boat counts as at the buoy that it's bound for. The lead never holds the
  last boat back.
- **One pulse.** On each pulse, every boat that's partway through a phrase moves on by exactly one
  step, whatever the phrase's length.
- **The notes.** A boat strikes just the notes of its phrase, in its own key and octave, and holds
  each as long as it's written. Every note is within MIDI's range.
- **Keys.** A boat begins each repetition moved by one key change for every lap that it has
  finished. It keeps that phrase and key to the end of the repetition, even across an edit.
- **A key change moves only pitches.** Two fleets that are in step stay in step, if their pieces
  differ only in key change. That they line up alike at the start is only tested.
- **Crowds.** No crowd grows past its buoy's limit, and no boat begins a repetition in one that's
  over it.
- **Heard alone.** While such a phrase is playing, no other is. A boat keeps quiet there while any
  is behind it, and beyond it until all have sailed on from it.
- **Waiting.** A boat waits only for room at its buoy, or to keep quiet. It never goes in ahead of
  one that came earlier.
- **Most repetitions.** No boat begins more on a visit than its buoy allows, even across a wait.
- **Resting.** A boat rests only once it has played its buoy's most repetitions, and only if the
  lead held it or it was waiting. It plays no more on that visit, and sails within a pulse of the
  lead allowing it.
- **The finish.** Every race ends, with every boat having gone round every lap, however often it's
  edited, unless an edit sends the fleet back to the start. Only the changes to buoys, lead and laps
  that are listed under "An edit takes effect during a race" do that.
- **Harshness.** Any two phrases that are playing at once are among the pairs that are checked, as
  far apart in key as the boats' laps make them. So is a phrase against itself, if two boats are
  playing it.

The proofs **stop** here.

- After an edit, each boat first finishes the repetition that it's in. Until then, a crowd may be
  over its limit, a phrase that's heard alone may have company, and what's heard may not have been
  checked for harshness.
- They're about a race and its list of notes, and not the page, its clock or the sound. A pause, a
  jump or a return to the start does cut short what's heard.
- That a race ends says nothing useful about how soon.

These are **only tested**.

- Patience, the crowd and being behind sway a boat as the page says, and the fleet may use all of
  its lead. The proofs would allow a race in which boats ignored all of those.
- How harsh a pair is, which is compared with playing both loops out, and that pairs which can't
  meet aren't listed.
- A piece with both settings off, or with a key change of 0, plays as it did before them. The
  presets and two old links are compared with the MIDI files that they saved then.
- The race has the piece that's on the screen, and starts again if it can't take an edit. Every page
  test checks that after each event.
- The sound. test/sound.mjs records the built page through Chromium's Web Audio, on a clock of its
  own. Every note of a whole race starts within a millisecond of the one pulse, each boat comes out
  on time and in tune, and a pileup doesn't clip. The pulse holds through edits and late timers, a
  held note follows the tempo, and a pause silences it. After a stall of about an eighth of a second
  or more, the pulse may start afresh, for all boats together. test/keys.mjs checks that the
  highest and lowest notes of a third lap are in tune. No test has a real sound card, or judges how
  the instruments sound.
- The pulse holds through every edit that the fleet takes where it is, however long the piece.
  test/editing.mjs, dragging.mjs, settings.mjs and keys.mjs count the steps that the page runs, so
  their verdict is the same on any machine. An edit may take hardly any more in a race three times
  as long, and at a modest phone's pace no drag, setting or key change moves a knock. The browser's
  own work, such as layout and painting, isn't counted. A jump, or an edit that sends the fleet
  back, may work out the whole race at once, so in a long piece the music takes a moment to resume.
- Once the stream has caught up, it shows exactly the race that's heard. Its lag changes no note.
- All that's under "Presses, scrolls and the window", by mouse and emulated touch. No test has a real
  phone or a pen.
- All that's under "Playing to the finish", but for a frozen page. Every page test checks that a race
  that's over isn't playing. test/background.mjs compares pieces with no timers or frames with the
  same ones in front, and slow/background.mjs plays one behind a real tab.
- All that the page draws, and editing, jumps, undo, saving, links and MIDI.

One thing is **checked at run time**: that a piece is well formed, with 2 to 10 buoys and every
number in range, as it's edited, or read from a link or from storage.

## The code

The page is in site/src, where a file's tests and styles are beside it. test/ has the scripts that
listen to it, which are JavaScript because a page test can't reach the sound or count steps. slow/
has one that runs in real time.

| | |
|-|-|
| A piece | pitches, phrases, notation, strokes, pieces, presets |
| The race | **racing_rules** says what a pulse may do, and **races** is proved to keep to it. **helm** is what a boat wants. queues and headway prove that waiting is fair and that a race ends, and twins compares fleets in different keys. Also boats, fleet and logbooks |
| Harshness | clashes, pairings |
| Sound and files | tones, synth, speaker, midi, links |
| State | **studio** has the piece, and **player** has the race |
| Touch | touches tells a press from a scroll, and range is a slider that waits to know |
| Drawing | seas and streams have the geometry, and the rest are views, starting from app |

The page uses Stet's look, icons, menus, dialog, toasts, tooltips, shortcuts, sortable and undo. It
leaves out data_table, since its two short lists have nothing to sort or filter, and zoomable and
panes, since the whole chart always fits and a drag on it sets a limit. Most repetitions and Key change
are plain selects and not comboboxes, since there's nothing to search for among so few numbers.
It also leaves out range_slider, which has two thumbs, and gestures, which is for a surface that
takes every touch, where the grid and the sliders have to let a finger scroll.
