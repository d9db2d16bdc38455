# Reviews

## 2027-01-08, after "Make the jars clatter"

One small bug, and none in the rules, the clatter or the score.

**Tried,** on the built page in Chromium, with the mouse, touch and the keys:

- The main fling of the ticket's cases 1 to 6, four clatters at once, and clatters just before and
  during the footsteps.
- 101 nights of part-hinted, part-random play, with some 3,000 flings. Each fate and score was worked
  out again separately, the timer was compared with the clatters, and each morning was reloaded.
- Double taps and clicks, held keys, a pull let go outside the canvas, a pause by losing the focus,
  and which buttons lie under one another in 20 sizes of window.
- Storage that's full or blocked, and a kept week that's cut short, altered or replaced.

Nobody listened to the sound, and no screen reader or other browser was tried.

### Bug: if the browser won't save, the Sound button brings up a notice that hides ages

- **Input:** in a window of 1366 × 650, with the site's storage full or blocked, click Sound at the
  start of a night.
- **Right answer:** every age stays readable, and the note on the door says that saving failed.
  SPEC.md says "Age is always readable at a glance". README.md says "The tape always shows", and "If
  the browser won't save, the game still plays, and a note on the door says so".
- **What it did:** a black bar, "Your changes couldn't be saved on this device. Dismiss", came up over
  the floor's tapes. It hid the noodles' age on Monday, and four of the nine ages on Sunday. It was
  still there after 40 seconds of play, with the clock running. With full storage, the door had no
  note.

### For the owner to decide

README.md allows the first four, and doesn't mention the last.

1. **A late clatter costs less than the ticket's five seconds.** A hit with 9 s on the timer took 2 s,
   and one during the footsteps took none and showed no scrap. That keeps SPEC.md's last fling, but
   makes the jars free backstops at the end of each night.
2. **A forgotten tab overwrites a later week.** With Saturday kept, "On to Tuesday" in a tab that was
   still on Monday's report replaced it without a word. A reload gave Tuesday.
3. **"Throw it all out and start again" doesn't ask.** One click on the pause card lost a week that had
   reached Saturday, and there's no way back.
4. **A kept week that's refused goes without a word.** A Saturday that was cut short, or had one age
   altered, opened as a new Monday. The altered one was overwritten when the door next opened. A
   version with other racks could do this to real weeks.
5. **A report can be dismissed unread, and can't be seen again.** If Space is held down as the report
   comes up, letting go starts the next night. Escape on the week's ending starts a new week.

## 2027-01-08, a second look

One more bug, in the picture. Again there's none in the rules, the clatter or the score. The code is
the same as above, so that review's bug and choices are still open.

**Tried,** on the built page in Chromium, where the first review didn't look:

- A graphics reset, leaving the page and coming Back, a frozen tab, a resize or a right click in the
  middle of an aim, and windows from 1 × 1 to 5120 × 2880.
- Real builds from before the throws and before the clatter. Seven mornings that they kept each opened
  in today's build with the same report.
- A whole week by the hints, with each flight worked out separately and aimed to miss the jars. It
  swept all seven nights, with no clatter and at least 37 s to spare on each.
- 25 nights of random touches by up to three fingers, mixed with keys, pauses and turning the phone.
  There was no error, and the tapes' ages matched "Tonight's order" throughout each night.
- Phones on their sides, dark mode, forced colors, Caps Lock and a Russian key.
- Four minutes on Sunday with an aim showing, which still ran at 60 frames a second.
- A night's sound, rendered to samples. The clatter is there, and nothing clips.

Phones were emulated. Nobody listened to the sound, and no screen reader or other browser was tried.

### Bug: after a graphics reset, the fridge and its racks are gone, and the night goes on

- **Input:** during a night, have the browser lose its canvases and restore them, as it may when a
  graphics driver restarts or a phone runs short of memory. To do that on purpose, start Chromium with
  `--enable-gpu --use-gl=angle --use-angle=swiftshader --enable-unsafe-swiftshader
  --ignore-gpu-blocklist --enable-gpu-rasterization`, and send it the DevTools command
  `Browser.crashGpuProcess`. The canvas gets `contextlost`, and then `contextrestored`.
- **Right answer:** the whole picture comes back. The game is to aim through the gaps in the racks,
  and the hint says "Drag the noodles to the pegs under a gap".
- **What it did:** the leftovers, jars and stars came back, and floated on the kitchen's tiles. The
  racks, gaps, pegs and walls didn't. The clock ran on, and nothing was said. It happened in all three
  tries. The fridge was still gone after 30 seconds, after a pause, and after starting Monday again.
  It came back with the next night, or when a resize changed the fridge's width.

### For the owner to decide

1. **On a phone, a tap that slips 8 pixels is a fling.** At 390 pixels wide, a touch on the loaded curry
   brought it down if it moved up to 6 pixels, did nothing at 7, and flung it at 8. So an unsteady
   retreat can spend a throw, and start the clock. A real phone may filter out some of that slip.
2. **A tape can say "7 days" on the top shelf, and get no crown.** After three sweeps, the hand passes
   over the dumpling, whose tape has just gone from 6 to 7, while the door and the report go by 6.
   That's right by the rules, but Help promises a crown "at 7 days old", and it happens in every week
   that's played well.
3. **P doesn't always pause.** It did nothing once Tab had put the focus on one of the door's buttons,
   or when that key typed "з", as it does on a Russian keyboard.
