# Reviews

## 2027-01-08, after "Make the jars clatter"

One small bug, and none in the rules, the clatter or the score.

**Tried,** on the built page in Chromium, with the mouse, touch and the keys:

- The main fling of the ticket's cases 1 to 6, four clatters at once, and clatters just before and
  during the footsteps.
- 101 nights of part-hinted, part-random play, with some 3,000 flings. Each fate and score was worked
  out again separately, the timer was compared with the clatters, and each morning was reloaded.
- Double taps and clicks, held keys, a pull let go outside the canvas, a pause by losing the focus,
  and which buttons lie under one another in 20 sizes of window.
- Storage that's full or blocked, and a kept week that's cut short, altered or replaced.

Nobody listened to the sound, and no screen reader or other browser was tried.

### Bug: if the browser won't save, the Sound button brings up a notice that hides ages

- **Input:** in a window of 1366 × 650, with the site's storage full or blocked, click Sound at the
  start of a night.
- **Right answer:** every age stays readable, and the note on the door says that saving failed.
  SPEC.md says "Age is always readable at a glance". README.md says "The tape always shows", and "If
  the browser won't save, the game still plays, and a note on the door says so".
- **What it did:** a black bar, "Your changes couldn't be saved on this device. Dismiss", came up over
  the floor's tapes. It hid the noodles' age on Monday, and four of the nine ages on Sunday. It was
  still there after 40 seconds of play, with the clock running. With full storage, the door had no
  note.

### For the owner to decide

README.md allows the first four, and doesn't mention the last.

1. **A late clatter costs less than the ticket's five seconds.** A hit with 9 s on the timer took 2 s,
   and one during the footsteps took none and showed no scrap. That keeps SPEC.md's last fling, but
   makes the jars free backstops at the end of each night.
2. **A forgotten tab overwrites a later week.** With Saturday kept, "On to Tuesday" in a tab that was
   still on Monday's report replaced it without a word. A reload gave Tuesday.
3. **"Throw it all out and start again" doesn't ask.** One click on the pause card lost a week that had
   reached Saturday, and there's no way back.
4. **A kept week that's refused goes without a word.** A Saturday that was cut short, or had one age
   altered, opened as a new Monday. The altered one was overwritten when the door next opened. A
   version with other racks could do this to real weeks.
5. **A report can be dismissed unread, and can't be seen again.** If Space is held down as the report
   comes up, letting go starts the next night. Escape on the week's ending starts a new week.
