# A Regatta of Phrases

This is a web page for making music out of a few short phrases. Each buoy on a racecourse holds one
of yours, and twelve boats play their way round it, each with its own instrument. A boat repeats a
phrase until it decides to sail on, so the fleet bunches and spreads, and neighboring phrases
overlap in changing ways. The page synthesizes its own sound, and warns you of phrases that would
clash.

A few words are used throughout.

- A **pulse** is one tick of the clock that all the boats share. There are two to a beat, and each
  step of a phrase lasts one.
- A **repetition** is one boat playing a phrase once through.
- A buoy's **crowd** is the boats that are playing there, and its **crowd limit** is the most that
  may.
- The **lead** is the most buoys by which the first boat, the leader, may be ahead of the last.
- **Patience** is about how many repetitions a boat plays if nothing hurries or holds it.
- The **wind** is the number that all of a piece's luck comes from. In the same wind, a piece always
  plays the same way from the start.
- A **piece** is the buoys and their settings, and a **race** is one playing of it, for one to three
  laps.
- The **stream** is the colored picture of the whole race, above the chart. Time runs from left to
  right, and each phrase has a band that's as thick as its crowd.

## Running it

The page is written in Stet, whose pages are experimental, and has been tried only in Chromium. You
need Node 22.15 or later, and the tests need Chromium too.

    stet run --watch       # serves the page at http://127.0.0.1:8080
    stet prove
    stet test --scripts
    stet build && SITE=site/tmp/site slow/background.mjs    # takes 80 seconds

## A first piece

1. Open the page, and choose **Open Water** from **Pieces**. It has three silent buoys and two laps.
2. In the field under the grid, replace the dots with `C4 E4 G4 .` for buoy A. Click buoy B, and
   give it `G4 - A4`. Then give buoy C `B4 - D5 .` in the same way. A dash holds a note, and a dot
   is a rest.
3. A red zigzag now joins A and C, and the note B is red in the grid. It would clash with the note C
   when the leaders begin their second lap.
4. Under **Conditions**, set **Laps** to 1. The zigzag goes, and the total time becomes 0:29.
5. Press **Set sail**. Over a soft tap on each pulse, a marimba plays C, E and G, and a harp joins
   it five pulses later, an octave down. Twelve seconds in, five boats are playing B while four play
   A. The music stops when the last boat is home.

## Making your own

- **Set sail**, or the P key, plays and pauses. A click on the stream jumps there.
- Click a buoy to write its phrase, in the grid or as text. While the text has a mistake, the phrase
  stays as the grid last drew it.
- Drag a buoy up or down to set its crowd limit, or use the arrow keys on its tag. A high limit
  gathers a pileup, and a low one makes a thin stretch.
- **Heard alone** and **Most repetitions**, under the phrase, make a clear stretch or a short stay.
  The chart shows them under the buoy's tag, as "alone" and "×4". The preset The Narrows has both.
- **The course** adds, removes and reorders buoys, and **Conditions** has the whole fleet's
  settings.
- **Undo** takes back the last thousand edits, whichever tab made them, until you leave the page.

## The rules

A rule that's marked "proved" holds for every piece and every pulse.
[What is proved](#what-is-proved) says where those proofs stop, and how the other rules are tested.

### Sailing

- **Order (proved).** Boats visit the buoys in order, and play at least one whole repetition at
  each. None leaves partway through a repetition.
- **One pulse (proved).** On each pulse, every boat that's partway through a phrase moves on by
  exactly one step, whatever the phrase's length.
- **The lead (proved).** The leader is never more than the lead ahead of the last boat, even across
  an edit. The lead never holds the last boat back.
- A boat counts as at the buoy that it's bound for, on every lap and across the start, and a moored
  one as at the first. So with a lead of 1, the leader can be playing C while the last boat is still
  sailing to B.
- A boat sails on sooner if it's impatient, crowded or behind, and lingers where there's room for
  company.
- **Crowds (proved).** No crowd grows past its buoy's limit, and no boat begins a repetition in one
  that's over it. The other boats wait in silence.
- **Waiting (proved).** A boat waits only for room at its buoy, or to keep quiet for a phrase that's
  heard alone. It never goes in ahead of one that came earlier.
- **The finish (proved).** Every race ends, with every boat having gone round every lap, however
  often it's edited, unless an edit sends the fleet back to the start.

### Heard alone

- **Silence around it (proved).** While a phrase that's heard alone is playing, no other is. No boat
  plays there while any is behind it, and none plays beyond it until all have sailed on from it.
- Early boats wait outside the buoy's ring, as they do for room, and go in on the pulse that the way
  clears. Echoes may ring over.
- A boat that's kept quiet by several buoys is shown as keeping quiet for the first to be heard.
- A phrase that's heard alone is checked for harshness only against itself. Two others can meet only
  by a way round that has no such buoy between them.
- If you turn it on during a race, a boat that may no longer play finishes its repetition. Then it
  sails on, or waits and keeps its count. If that buoy is playing, the boats behind it don't stop
  for the rest of its repetition.

### Most repetitions

- The number is from 1 to 16, for each boat on each visit. A boat may leave sooner, and sails on
  once it has finished that many.
- **The cap (proved).** No boat begins more repetitions on a visit than its buoy allows, even across
  a wait.
- **Resting (proved).** A boat rests, in silence, only once it has played that many, and only if the
  lead held it or it was waiting. It plays no more on that visit, whatever the number becomes, and
  sails within a pulse of the lead allowing it.
- A resting boat gives up its place, and isn't part of the crowd that sways the others. For the
  lead, it's still there.
- A boat that has reached a lowered number plays no more on that visit. If it's waiting, it rests on
  the next pulse and sails from there, so lowering the number and putting it back during a pause
  changes nothing.
- The numbers are listed from Off down to 1, so that the arrow keys never pass through a lower one
  than you meant, which could put boats to rest.

### Notes and key changes

- **The notes (proved).** A boat strikes just the notes of its phrase, in its own key and octave,
  and holds each as long as it's written. Every note is within MIDI's range, and none is folded
  back.
- **Key change** lifts or sinks the piece each time round, by up to 7 semitones. It's 0 in the
  presets. With one lap, it keeps its number and does nothing.
- **Keys (proved).** A boat begins each repetition moved by one key change for every lap that it has
  finished itself. It keeps that phrase and key to the end of the repetition, even across an edit.
- **Only pitches move (proved).** Two fleets that are in step stay in step if their pieces differ
  only in key change, so the same boats strike on the same pulses, and hold their notes as long.
- The grid, the text under it and the sound of a note that you draw are all as written.
- The numbers are listed from +7 down to −7, so that the up arrow lifts the key. Each one that the
  arrow keys choose is a step to undo.

### Harsh pairings

- Two phrases are a pairing only if the lead and Heard alone let them meet, by either way round if
  there's a second lap. A phrase is paired with itself too, unless its limit is 1.
- **Nothing is missed (proved).** Any two phrases that are playing at once are among the pairings
  that are checked, as far apart in key as the boats' laps make them. So is a phrase against itself,
  if two boats are playing it.
- A clash is a semitone, a tritone or a major seventh, in any octave, between notes that are struck
  or held. Echoes are left out. The check lines two phrases up in the way that has the greatest
  share of clashes, among the pulses on which either has a note. A quarter or more is "harsh", less
  is "tangy", and none is "sweet".
- A red zigzag joins two phrases that are harsh as the piece now stands. Choose either to bring its
  zigzags forward, and to see the notes that are to blame.
- Boats on either side of the start are a key change apart, which can add a zigzag or take one away.
  Two phrases that can meet both within a lap and across the start are checked and listed both ways,
  and have one zigzag if either is harsh. A note that's to blame across the start is named as it's
  written and then as it's moved, as in "C (as C#) against C".

### Editing during a race

- The fleet takes an edit where it is, but each boat first finishes the repetition that it's in. A
  new tempo applies from the next pulse, even to a note that's being held.
- **Going back (proved).** A race refuses an edit only if you add, remove or reorder buoys, choose a
  lead that it's already past, or change the laps once a boat has reached the old finish or the new
  one.
- The fleet then goes back to the start with a notice, and if it was playing, plays on. Opening a
  piece lines the fleet up afresh too.
- The stream and the total time lag behind an edit, so that the pulse can hold. They're exact within
  five seconds of the last one, playing or paused. Until then, a click on the stream goes to the
  place on the course that it shows.
- A jump back after an edit plays the piece as it's now written, from where the fleet is as far
  round as it was at the point that you clicked. The stream is redrawn to match.

### Playing and stopping

- A race plays to its finish unless it's stopped, and then stays stopped. The music stops as the
  last boat comes home, or at a jump to the very end. However soon an edit follows, it's kept, and
  only lines the fleet up.
- A pause may drop one pulse's notes, and a held note isn't struck again after a pause or a jump.
- A jump, or an edit that sends the fleet back, may work out the whole race at once, so in a long
  piece the music takes a moment to resume. After a stall of about an eighth of a second or more,
  the pulse may start afresh, for all boats together.
- A piece plays behind another tab just as it does in front, however long its silences, and they're
  truly silent. The pulse goes by the audio clock when the browser holds back its timers.
- A browser may freeze a hidden page outright, to save power or memory, and is likeliest to on a
  phone or while the page is silent. The race then stops where it is, and goes on when its tab is
  shown.

### Keeping and sharing

- One piece is kept in your browser, and is the same in every tab. You can send it as a link, or
  save it as MIDI. Opening another, from a link or a preset, asks before it replaces yours.
- Heard alone and Most repetitions are off, and the key change is 0, until you set them. That goes
  for a link or a kept piece that doesn't mention them, too.
- Typed notes reach another window only once they're entered or their field is left.
- If the browser discards the page, the piece is kept, but not the place in it. A browser that's
  killed may lose the latest edits.
- A kept piece that can't be read gives way to Morning Harbor, the first preset, without a word.
- Two links that are opened at the same moment may both show one piece.

### Presses, scrolls and the window

- A press changes only what it was aimed at. In the grid, it writes or erases the note that was
  pressed. A drag goes by how far the pointer has moved since, even if the page moves under it, so
  only a move up or down retunes. A slip of up to 3 pixels, or 7 by touch, isn't a move.
- A swipe that scrolls leaves the piece, the place in it and Undo alone, and sounds no note. So does
  a touch that only stops the page coasting. On a slider, the stream or the grid, a finger therefore
  acts once it lifts, or has gone 16 pixels sideways.
- A buoy or a phrase's grip is dragged and doesn't scroll. Nor does the grid, on a device whose main
  pointer is a mouse.
- A note that you draw sounds then or not at all. A browser allows no sound until a finger has first
  lifted, so a drag that's the first touch on the page is silent.
- After a change of size, the page is in view, and no longer than a fresh one with the same buoy
  chosen. Otherwise it keeps any room that's in view, so that a buoy stays under the pointer when
  choosing it shortens the page.

## What is proved

`stet prove` proves the rules that are marked above. They cover the order of the buoys, the shared
pulse, the lead, crowds and waiting, Heard alone, Most repetitions, the notes and their keys, which
pairings are checked, which edits a race can take, and that every race ends.

### Where the proofs stop

- They're about a race and its list of notes, and not the page, its clock or the sound. A pause, a
  jump or a return to the start does cut short what's heard.
- After an edit, and until each boat has finished its repetition, a crowd may be over its limit, and
  a phrase that's heard alone may have company. What's heard meanwhile may not have been checked for
  harshness. That could be an old phrase or key, two boats at a buoy whose limit has just become 1,
  or a boat that now has to keep quiet.
- That a race ends says nothing useful about how soon.
- That a piece is well formed, with 2 to 10 buoys and every number in range, is checked at run time,
  whenever it's edited or read from a link or from storage.

### What is only tested

- The proofs would allow boats that ignored patience, the crowd and being behind. Tests show that
  those sway a boat, that the fleet may use all of its lead, and that two fleets in different keys
  line up alike at the start.
- How harsh a pairing is gets compared with playing both loops out. Tests also cover which notes are
  to blame, and that phrases which can't meet aren't listed.
- Heard alone and Most repetitions change nothing while they're off, and nor does a key change of 0.
  The presets and two links are compared with MIDI files from before those settings existed.
- After each event, every page test checks that the race has the piece that's on the screen, and
  that a race that's over isn't playing.
- Once the stream has caught up, it shows exactly the race that's heard, and its lag changes no
  note.
- test/sound.mjs records the built page through Chromium's Web Audio, on a clock of its own. Every
  note of a whole race starts within a millisecond of the pulse, each boat comes out on time and in
  tune, and a pileup doesn't clip. The pulse holds through edits and late timers, a held note
  follows the tempo, and a pause silences it. test/tuning.mjs checks the highest and lowest notes of
  a third lap.
- The pulse holds through every edit that the fleet takes where it is, however long the piece.
  test/editing.mjs checks that an edit takes hardly any more work in a race three times as long.
  test/phone_pulse.mjs checks that at a modest phone's pace, no drag, setting or key change moves a
  pulse. Both count the steps that the page's code runs, so their verdict is the same on any
  machine. The browser's own work, such as layout and painting, isn't counted.
- test/background.mjs plays pieces with and without timers and frames, and slow/background.mjs plays
  one behind a real tab.
- Tests alone cover all that the page draws, editing, jumps, undo, saving, links and MIDI. Presses
  and scrolls are tried by mouse and by emulated touch.

No test has a real phone, a pen or a sound card, or judges how the instruments sound. None covers a
frozen page, a killed browser or two links that are opened at once.

## The code

The page is in site/src, and starts from app.stet. A file's tests and styles are beside it.

| Subject | Files |
|-|-|
| A piece | pieces, phrases and pitches define it, notation and strokes write phrases, and presets has five pieces. |
| The race | races moves it, helm is what a boat wants, and boats and fleet say where and who they are. logbooks works a race out ahead. |
| Its proofs | racing_rules says what a pulse may do. queues proves that waiting is fair, headway that a race ends, and twins that only pitches move. None of these runs. |
| Harshness | pairings finds the phrases that can meet, clashes says how they sound and which notes are to blame, and harmony shows that. |
| State | studio has the piece, player has the race that's being played, and forecast has its logbook and stream. |
| Sound | tones lists a pulse's notes, metronome waits for the next pulse, and speaker plays through synth. |
| Sharing | links and midi write a piece out. |
| Presses | presses follows a pointer from landing to lifting, for marker (a buoy), roll (the grid) and range (a slider). |
| Drawing | seas and streams have the geometry, and the other files are views. |

A few test files have a subject and no module: finish, key_changes, layout and sound. Five more are
shared by the others. helpers builds pieces, controls works the page, hands moves a mouse or a
finger, readings reads the page back, and listener stands in for the loudspeaker.

The scripts in test/ drive the built page. They're JavaScript because a page test can't reach the
sound, count steps, or cause the events in touching.mjs and clipboard.mjs. Each begins with
harness.mjs, and they share pieces.mjs and controls.mjs. The one in slow/ runs in real time.

The page uses Stet's look, icons, menus, dialog, toasts, tooltips, shortcuts, sortable and undo. It
leaves out data_table, since its two short lists have nothing to sort or filter, and zoomable and
panes, since the whole chart always fits and a drag on it sets a limit. Most repetitions and Key
change are plain selects and not comboboxes, since there's nothing to search for among so few
numbers. It also leaves out range_slider, which has two thumbs, and gestures, which is for a surface
that takes every touch, where the grid and the sliders have to let a finger scroll.
