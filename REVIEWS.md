# Reviews

## 2027-01-08, of a9c5d41

I used the built page in headless Chromium, with its real clock and Web Audio, by mouse, keyboard
and emulated touch. I had no real phone, and didn't listen. These all came out right:

- 250 random pieces, opened as links. A separate model agreed with their 880,000 MIDI notes, their
  lengths and their harsh pairings, and the order, lead, limits, solos and most repetitions held.
- Eight races, stepped a pulse at a time through 777 random edits. The order, lead and limits held,
  and each ended where its stream did.
- Ten solos of 16 steps for three laps (192:41). A jump or a MIDI file took under 0.1 s.
- A key change partway through a repetition, broken and escaped links, Undo during a drag and while
  typing, two tabs, a tab closed while typing, a frozen tab, Back, and full storage.

### Bugs

1. **In a background tab, a piece stops for good in a long silence.**
   - Input: open `#a.12.ACEF.x2~b.1.________________.alone.x1~c.12.ACEF.x4~1.120.4.1.1`, whose B
     makes 48 seconds of silence. Turn off Tap the pulse, set sail, and go to another tab.
   - Right: C comes in after the silence, and the piece ends at 1:10. Nobody paused it, and it does
     just that if the tab is in front, or if Tap the pulse is on.
   - Seen: the clock kept time to 0:45, and then slowed. It read 0:51 after 75 seconds, and still
     did after four minutes. C never came in, and the piece went on only when its tab was shown
     again. A silence of 18 seconds did no harm.
2. **An edit just as the race ends plays the whole piece again.** This one is small.
   - Input: in Morning Harbor, jump to a few seconds before the end, sail on, and keep dragging buoy
     A up and down, or the tempo, as the last boat comes home. One press of the up arrow on A's tag
     does it too, within a pulse of the finish.
   - Right: the music stops. README.md says that a race ends after its laps, and that an edit after
     the finish only lines the fleet up. The same edit 0.7 seconds later does leave it at "Set sail".
   - Seen: the fleet set sail again by itself, with no notice, and the clock ran on from 0:00.

### For the owner to decide

- **On a phone, a scroll that starts on a slider moves it.** At 390 pixels wide, a straight vertical
  swipe took Tempo from 116 to 170, and another took Patience from 5 to 7. Both were kept after a
  reload, when Undo can't help. One on the stream jumped from 0:01 to 1:33. Chromium's plain slider
  does the same. A scroll that starts on the grid leaves the phrase alone, but its note can be heard.
- **If the browser is killed, the latest edits can be lost.** One made a second before was gone,
  though it outlasted an ordinary quit.
- **A kept piece that can't be read gives way to Morning Harbor without a word.** Its text is set
  aside in storage, but the page doesn't offer it. I only got there by cutting that text by hand.
- **A key change during a race can clash, unmarked,** as README.md says. With C4 held for 16 steps at
  tempo 60, going from 0 to +1 on the second lap gave five seconds of C against C#, under "No harsh
  pairings".
- **A held note is silent after a pause,** as README.md says. In a solo of that same note, that was
  about seven seconds of silence after "Sail on".
