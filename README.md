# Oldest to the Top Shelf

This is a cut-paper game that you play in a web page. For seven nights you fling leftovers up a
fridge, oldest first, using the young ones as catapults. Each morning the door opens, and a hand
bins any leftover that's dangling or above one of its elders.

## Start it, and play a night

The game is written in Stet, whose pages are experimental. With Node 22.15 or later, run this and
open http://127.0.0.1:8080.

    stet run --watch

A new week begins on Monday, with a curry that's 9 days old, a dumpling of 4 and noodles of 1. Try
this on the keyboard, and let each flight land before you go on.

1. Press Space twice. That hooks the noodles across the pegs as a catapult, and loads the curry.
2. Press A twice to slide them left, Right five times to aim, and Space to let go. The curry lands
   on the second shelf.
3. Press Space twice. The dumpling is loaded, and lands there too. The noodles now have 4 throws,
   and the hint on the door begins "Stranded!"
4. Click "End the night". After the footsteps, the report gives 90, 40 and 0 points, for 130.

## The rules

Lengths are in the fridge's own units, and it's 940 of them wide.

### Moves

- **Hook.** Drag a young leftover to the pegs under a gap, and it stretches into a catapult.
- **Fling.** Tap an elder on the catapult's shelf to load it. Pull it back by its body or its tab,
  and let go.
- **Rescue.** The youngest is stranded when everyone else is above it, and only then can it hang
  from their string of cheese. Tap it to grab the cheese, and pull that back too.
- **Retreat.** Tap anyone who's dangling or out of rank, and it climbs down. You can also drag
  anyone down a shelf.

A passenger in a catapult or on the cheese is *dangling*, but the catapult isn't. A leftover that's
above an elder is *out of rank*, and is flagged until you or the hand put that right. Sharing an
elder's shelf is fine.

A drag of up to 16 units is a tap, and a pull of under 20 is called off. So on a phone that's 390
pixels wide, a tap that slips about 8 pixels flings a passenger, and spends a throw.

On a keyboard, Space taps or lets go, the arrows choose and aim, and X climbs down a shelf. The pull
is kept from one fling to the next. While someone is dangling the arrows only aim, so fling it or
press S first. Help lists all the keys.

### Flights

- The same pull on the same food at the same age gives the same flight, from the same spot among the
  same racks. The thrower has to be the same too: the cheese, or a catapult of the same food and
  age. Tiredness, clatters and other moves change no flight.
- An older catapult throws lower, and an older passenger sticks for longer and stops sooner.
- A flight can hit only the fridge itself, its racks and its jars. The other groceries are a print
  on the wall.
- Every flight comes to rest inside the fridge in under seven seconds, and every shelf has room for
  everyone.

### The clock

- A night's clock starts at its first fling. Its last seven seconds are the *footsteps*, and nothing
  shortens them, so there's always time for one last fling.
- The clock skips to the footsteps when you click "End the night", or when everyone is on top with
  nobody dangling or in the air.
- When the clock runs out there are no more moves, but the door waits for anyone in the air. Until
  they land, the timer says "Footsteps!" at 0 s.
- The clock stops while the game is paused or hidden. P and the Help button pause it, and so does
  leaving the tab once the clock has started. P doesn't work while one of the door's buttons has the
  focus, or on a keyboard where that key types another letter, as a Russian one does.

### Jars

- A flight makes one *clatter* the first time that a jar gets in its way, and nothing else makes
  one. Any touch counts, on the side or the lid, however gentle, off a catapult or the cheese.
  Skimming past a jar doesn't, and nor does stopping beside it without pushing. Two flights make two
  clatters, even at the same moment.
- A clatter takes five seconds off the timer at that moment, and there's no other fine. With under
  12 seconds left it takes the timer only to 7, and during the footsteps it costs nothing.
- The jar rocks, with a sound of its own, and a screen reader is told. If a flight comes down on two
  lids at once, the nearer jar rocks. For a moment, a red *scrap* shows the seconds that were lost,
  if any were.

### Throws

- Each leftover starts each night with a number of throws, and none carry over. At one day old,
  noodles and pancakes have 6, jelly and mochi have 4, and the others have 5. It's one fewer for
  each further day, but never under 2.
- A fling costs its catapult one throw as it's let go. Nothing else costs any, the cheese never
  tires, and flings are free once the footsteps begin.
- A gold star that's caught in flight gives one throw back to the catapult that threw the catcher,
  up to the number with which it started. A star caught off the cheese gives none. If two leftovers
  reach a star at the same moment, the elder catches it.
- A catapult's throws are the paper dots beside it, and "Tonight's order" gives everyone's in words.
  None are shown once the door is open.

### Going limp

A catapult that spends its last throw drops to its seat, *limp*. It can't be hooked, but it can be
loaded, flung, rescued or brought down. It recovers in whichever of these ways comes first.

- **It waits** for ten seconds of the night's clock, and then has 2 throws. Whatever a clatter takes
  off the clock counts toward the ten, but a skip to the footsteps doesn't. Only the limp gain
  throws by waiting.
- **The footsteps begin,** by the clock or by a skip, and it has 1 throw. If its ten seconds end at
  that same moment, even by a clatter, it has the 2.
- **A star** gives it back a throw, and the 2 never come.

A limp leftover wilts, under a strip that fills as it recovers. The strip, the order and the hint
count down to the end of its ten seconds, or to the footsteps if they'll come sooner.

### The hand and the score

- The hand bins everyone who's dangling or out of rank. It judges the fridge as it finds it, so a
  leftover above a dangling elder is binned with it.
- A survivor scores 10 × its age for each shelf that it climbed, and a gold star is worth 40.
- A survivor on the top shelf wins a rosette. From seven days old it wins a crown instead, with a
  title, 250 points and a place in the freezer. That goes by its age during the night, so the report
  says that a six-day-old is "a day short of a crown".
- A night that ends with everyone safe on top is a *clean sweep*. It's worth 300, plus 5 for each
  second to spare. Those are the seconds on the timer when everyone was first on top, with nobody
  dangling or in the air, so "End the night" gives up the ones that it skips.
- Each night is a new climb. The racks move, and whoever was neither binned nor crowned starts on
  the floor a day older, with a newcomer that's one day old.
- The week ends after Sunday, or sooner if nobody is left on the shelves. Its standing rises at
  1,000, 3,000, 5,000 and 7,000 points.

### The hints and the report

- The hint points first at anyone whom the hand would bin. When a catapult is needed, it names the
  youngest that can throw the next passenger, or else says who'll recover first, and when. It
  explains a refused move for three seconds.
- The door has the house rules from Monday to Wednesday, and Help always has them.
- A morning's report goes away only by a click or a key press that began after it appeared. Its
  button goes on to the next night, and so does Escape. Only "Cook up a new week" leaves the week's
  ending.

### Saving

- Until the door opens, a reload gives the start of that night, with everyone on the floor, their
  starting throws, all three stars and a full clock. The leftovers, ages, rosettes, freezer and
  score are the same.
- Once the door opens, the verdict stands. A reload gives that morning's report, with the week's
  ending if it's over, and never counts its points twice.
- Starting again, or cooking up a new week, replaces the kept week at once. The best score and the
  sound setting stay.
- A kept week that can't be read, or that breaks a rule, gives a new Monday.
- Each open tab plays its own week, and a reload gives whichever was saved last.
- If the browser won't save the week, the best score or the sound setting, the game still plays and
  the Sound button still works. The only sign is a note on the door, so no age is covered. The note
  stays until whatever failed is next saved.

### The picture

- A leftover's tape gives its age, and its mold has a tuft for each day after the first. The tape
  always shows, but the mold may be covered, and the cards may cover the fridge.
- The page carries no font. Every age stands clear of its word, and inside its tape, in Liberation
  Sans and in DejaVu Sans.
- Survivors on the floor shuffle aside while the bin is up, so that only the binned look binned. A
  slack catapult's pleats can still sag to its rim.
- The fridge is at least 300 pixels wide, or nearly as tall as the window.
- The picture comes back whole after a graphics reset, and nothing else changes.

## What is proved

`stet prove` proves these for every input, though not for a call that panics. They count time in
ticks, at 60 to a second. The first seven are about the code in site/src/rules.

- **Moves.** A move does what it says and takes nobody else's seat, and a refused one changes
  nothing. Only a flight goes up a shelf. A passenger always has a younger catapult on its shelf,
  and only the stranded are on the cheese. No two leftovers have the same age or seat, and those
  that aren't in the air are more than a tape's size apart.
- **Flights.** The same pull gives the same flight, what's flown is what was aimed, and no move or
  clatter disturbs it. A fling goes by today's ages. Up to 16 days old, each day gives a food less
  spring, less slip, more cling and no more bounce, so an older catapult starts any but a tiny pull
  more slowly.
- **Throws and going limp.** Throws are spent and come back just as the rules say, and never pass a
  leftover's limit. The limp drop to their seats and can't be hooked. Nobody stays limp for over ten
  seconds of the clock, or into the footsteps.
- **The clock.** Once a night has begun, each tick runs its clock down, and only a clatter or a skip
  takes more. The night is over just when the clock has run out and nothing is in the air, and never
  before the footsteps have been heard in full. Until the clock runs out, it bars no move.
- **Jars.** Each small step of a flight spots a jar in its way. A flight clatters at most once, at
  one of that night's jars, on the tick that was worked out for its first touch. That costs what the
  rules say, and no move makes a clatter.
- **The hand.** It comes once a night, and bins and honors just those whom the rules say. So no
  survivor is above an elder, and no night is scored twice. The right ones come back a day older,
  with one newcomer. The seconds to spare are read from the timer once, at the moment that the rules
  say.
- **Saving.** A kept week that's accepted comes back either with its night judged and over, or at
  the start of a night.
- **The hints.** When nothing is in the air, they point at someone whom the hand would bin, if there
  is anyone. A tap on whoever they point at never tries to hook someone who's limp.
- **The drawing calls.** A tape is lettered with its own leftover's age and no other number, and the
  mold has the right number of tufts. A card of throws has the dots that it's asked for, and a scrap
  is lettered with the seconds that it's given. Everyone in the picture gets a tape, unless it's
  been dropped in the bin or frozen. Those tapes cover no other tape, and go on top of all else that
  the scene draws through paper.stet.
- **The page.** No storage slot asks for Stet's own bar about a failed save.

Three more things are **checked each time** that they happen: that a newcomer's age and seat are
free, that there's a seat for whoever lands or climbs down, and that a kept week gives the very same
reports when it's judged again. So a version with other racks, newcomers or verdicts may refuse a
week that this one kept.

## What is only tested

The rest of the rules aren't proved. In particular, these are only tested.

- **The page** runs 60 ticks a second, calls on each rule when it should, and offers no move once
  time is up. Tests cover the pointer, touch, pausing, leaving a report and the keys, which can
  hook, load and climb down wherever a drag can.
- **Flights** take the right path, and seat the leftover on the shelf under its end. Every star can
  be reached, and nobody is flung at over 15 days old. slow/flights.sh times all 241 million flights
  that play can give, and the longest takes 6.3 s.
- **Throws** start at the right number, which is their limit, and the right leftover catches a star.
  In nights of random play, the throws and the timer match a plain ledger at every tick.
- **The footsteps** last seven real seconds, give or take 0.15 s, at 10, 60 and 144 frames a second.
  A stalled frame takes only a tenth of a second from them.
- **Jars** clatter on time for every flight that touches one, and for no other. The right jar rocks,
  and its scrap and the screen reader's words are right.
- **The report** shows the right score and seconds to spare, and the week ends when it should.
- **Saving** accepts every real week, including one that an earlier version kept. The door's note
  shows when the storage is full or blocked.
- **The hints** have the right words, thrower and countdown, and Space follows them. Every catapult
  that they could name can lift its passenger a shelf without hitting a jar. A player who follows
  them, never misses, hits no jar, and takes one second to hook and two to load and aim, sweeps all
  seven nights, even at one shelf a fling and with no stars.
- **The picture** has everyone in the right place, at the right age, with its own dots and its own
  tape, and counts the right ones as dropped or frozen. It's a mover's tape that slides up. Tests
  read the tapes, tufts, dots and scraps from the canvas's pixels, and look at the racks, pegs, aim,
  pull tab, wilting, recovery strip, cheese, stars, rosettes, freezer, bin and footsteps.

The other lettering and the rest of the art were checked only by eye. Nobody has listened to the
sounds, or tried a real phone, a real screen reader or any browser but Chromium. The difficulty has
been tuned only against a scripted player.

## Working on it

    stet test            # the page's tests need Chromium
    stet test --scripts  # also tries flight times, DejaVu Sans, graphics resets and blocked storage
    stet prove
    slow/flights.sh      # takes six minutes; run it after changing the menu, racks or physics

| In site/src | What's there |
|-|-|
| rules/ | The game, in whole numbers and fixed ticks. night.stet says where each rule is. |
| play/ | The code that turns gestures and keys into moves, and moves into hints and cues. |
| art/ | The paper, the food, the hand and the rest of the picture. |
| game.stet, controls.stet | The page's state. |
| app.stet and the rest | The views, the keys and the sound. |

Each .tests file is named for its subject. The shared helpers are in rules/fixtures.tests, which
plays a night, player.tests, which plays the page, and eye.tests, which reads the canvas. The
claims' numbers, the spec functions, rules/ledger.tests and the tests' other models repeat the rules
on purpose, so never have them share code with what they check.

tools/flights is the program that times the flights, and test/flights.sh has it fly 17 million of
them. The .mjs scripts in test/ drive Chromium from Node, since a page test can't lose a canvas or
block the storage.

The page uses Stet's look, icons, dialog and shortcuts. It leaves out toasts, because a refused move
is explained where the hints already are, and a toast could cover the fridge.
