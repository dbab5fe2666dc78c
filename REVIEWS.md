# Reviews

The four bugs below have been fixed, and so has the scroll that moved a slider. The owner has
settled the other points as they were built.

## 2027-01-08, of a9c5d41

I used the built page in headless Chromium, with its real clock and Web Audio, by mouse, keyboard
and emulated touch. I had no real phone, and didn't listen. These all came out right:

- 250 random pieces, opened as links. A separate model agreed with their 880,000 MIDI notes, their
  lengths and their harsh pairings, and the order, lead, limits, solos and most repetitions held.
- Eight races, stepped a pulse at a time through 777 random edits. The order, lead and limits held,
  and each ended where its stream did.
- Ten solos of 16 steps for three laps (192:41). A jump or a MIDI file took under 0.1 s.
- A key change partway through a repetition, broken and escaped links, Undo during a drag and while
  typing, two tabs, a tab closed while typing, a frozen tab, Back, and full storage.

### Bugs

1. **In a background tab, a piece stops for good in a long silence.**
   - Input: open `#a.12.ACEF.x2~b.1.________________.alone.x1~c.12.ACEF.x4~1.120.4.1.1`, whose B
     makes 48 seconds of silence. Turn off Tap the pulse, set sail, and go to another tab.
   - Right: C comes in after the silence, and the piece ends at 1:10. Nobody paused it, and it does
     just that if the tab is in front, or if Tap the pulse is on.
   - Seen: the clock kept time to 0:45, and then slowed. It read 0:51 after 75 seconds, and still
     did after four minutes. C never came in, and the piece went on only when its tab was shown
     again. A silence of 18 seconds did no harm.
2. **An edit just as the race ends plays the whole piece again.** This one is small.
   - Input: in Morning Harbor, jump to a few seconds before the end, sail on, and keep dragging buoy
     A up and down, or the tempo, as the last boat comes home. One press of the up arrow on A's tag
     does it too, within a pulse of the finish.
   - Right: the music stops. README.md says that a race ends after its laps, and that an edit after
     the finish only lines the fleet up. The same edit 0.7 seconds later does leave it at "Set sail".
   - Seen: the fleet set sail again by itself, with no notice, and the clock ran on from 0:00.

### For the owner to decide

- **On a phone, a scroll that starts on a slider moves it.** At 390 pixels wide, a straight vertical
  swipe took Tempo from 116 to 170, and another took Patience from 5 to 7. Both were kept after a
  reload, when Undo can't help. One on the stream jumped from 0:01 to 1:33. Chromium's plain slider
  does the same. A scroll that starts on the grid leaves the phrase alone, but its note can be heard.
- **If the browser is killed, the latest edits can be lost.** One made a second before was gone,
  though it outlasted an ordinary quit.
- **A kept piece that can't be read gives way to Morning Harbor without a word.** Its text is set
  aside in storage, but the page doesn't offer it. I only got there by cutting that text by hand.
- **A key change during a race can clash, unmarked,** as README.md says. With C4 held for 16 steps at
  tempo 60, going from 0 to +1 on the second lap gave five seconds of C against C#, under "No harsh
  pairings".
- **A held note is silent after a pause,** as README.md says. In a solo of that same note, that was
  about seven seconds of silence after "Sail on".

## 2027-01-08, a second look, of d4a7b28

The code is as it was above, so those two bugs are still open. I looked where that review didn't,
again in headless Chromium with its real clock and Web Audio, and with emulated touch. I measured
the sound but didn't listen, and had no real phone. These all came out right:

- 30 races, stepped a pulse at a time through 247 changes to Heard alone and Most repetitions. Both
  rules held, as did resting, the order, whole repetitions and the lead, and every race ended.
- Six minutes of pileups at tempo 180, in stereo. No pulse slipped, neither channel passed 0.83,
  and the audio load didn't grow.
- Reordering by mouse, touch and keyboard, with Escape or Undo partway. Enter held on Add a buoy and
  on Remove. A thousand undos and redos. A second piece opened while the page asks about a first.
- Odd text in the notes, blocked storage, and 40 rounds of edits in two windows at once.
- Every control can be pressed at seven widths from 320 to 2,560 pixels, with 2 to 10 buoys.

### Bugs

1. **In a window under 1,000 pixels wide, the grid can write a different note from the one pressed.**
   - Input: open Morning Harbor at 960 by 1,000, and scroll just far enough to see all of A's grid,
     with the chart still above it. Click C#5 on step 2. Then click F#4 on step 4, and let the mouse
     move one pixel sideways while its button is down.
   - Right: `C4 C#5 G4 F#4 C5 . G4 .`, as at 1,400 pixels. The pointer never went up or down, and the
     page says "Click to add or erase a note, and drag to stretch it".
   - Seen: `C4 C#5 G4 Ab4 C5 . G4 .`, which was kept after a reload. "Harsh together" took another
     line during the press, and the grid moved down 28 pixels.
   - Erasing goes wrong too. With the right phrase typed in, the same click on its F#4 made it E4.
   - So does touch. At 390 by 844, scrolled the same way, tap that C#5, and drag straight sideways
     from F#4 on step 4 to step 5. That wrote `Ab4 -` for `F#4 -`.
   - Open Water and Squall did it at 800 pixels. A press that's perfectly still writes the right note.
2. **By touch, the first note that's drawn is silent, and then sounds on top of the next.** This one
   is small.
   - Input: load the page on a touch screen, at 820 by 1,180. Before pressing anything else, tap C5
     on step 2 of the grid. Wait a few seconds, and tap G4 on step 4.
   - Right: C5 is heard, and later G4 alone, as with a mouse. The ticket says that "a note that I
     draw sounds as written". Even if the browser won't allow the first, the second should be G4 alone.
   - Seen: the first tap made no sound. The second played C5 and G4 together, equally loud. Scrolls
     that start on the grid are saved up too: after three, from F#5, B4 and E5, the second tap played
     those as well, as one cluster. Later taps were right.

### For the owner to decide

- **Typed notes don't reach another window until Enter is pressed or their field is left.** If that
  window's grid is pressed just as it's left, the old phrase can replace them in both. `D4 E4 F4 G4`
  became `C4 C6 G4 . C5 . G4 .`, and Undo brought it back. I left the field by script, and a gap of
  20 ms was enough to avoid it, so I don't know whether a real click between windows does this.
- **Two links that are opened at the same moment, over a preset, both show just one of the pieces,**
  with no question. Undo in the tab that lost brings its piece back.
