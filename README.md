# Oldest to the Top Shelf

A cut-paper game on a 2D canvas. For seven nights you fling leftovers up a fridge in order of age,
using the young ones as catapults, before the door opens again. It's written in Stet, whose pages
are experimental, and it has only been tried in Chromium.

    stet run --watch    # serves it at http://127.0.0.1:8080, and needs Node 22.15 or later
    stet test           # the page's tests need Chromium
    stet test --scripts # also tries flight times, DejaVu Sans, graphics resets and blocked storage
    stet prove
    slow/flights.sh     # times every flight, after a change to the menu, the racks or the physics

## How to play

1. **Hook.** Drag a young leftover to the pegs under a gap, and it stretches into a catapult.
2. **Fling.** Tap an elder on that shelf to load it. Pull it back, by its body or its tab, and let
   go.
3. **Rescue.** When the youngest is stranded, tap it to grab its elders' string of cheese, and pull
   that back too.
4. **Retreat.** Tap anything that's dangling or out of rank, and it climbs down. You can also drag
   anyone down a shelf.

On a keyboard, Space taps or lets go, the arrows choose and aim, X climbs down a shelf, and P pauses
and lists the rest. While someone is dangling the arrows only aim, so fling it or press S first.

The controls have two limits:

- A tap that slips is a drag. On a passenger, a slip of about 8 pixels on a phone that's 390 wide
  flings it, and spends a throw, where a steady tap would have brought it down.
- P doesn't pause while one of the door's buttons has the focus, or on a keyboard where that key
  types another letter, as a Russian one does. The Help button still pauses.

A survivor scores 10 × its age for each shelf that it climbed, and a gold star caught in flight is
worth 40. The top shelf wins a rosette. At seven days old it wins a crown instead, with a title, 250
points and a place in the freezer. A crown goes by the age during the night, before the morning adds
a day, so the report says that a six-day-old's rosette is "a day short of a crown". Getting everyone
to the top is worth 300, plus 5 for each second to spare.

The seconds to spare are what the timer shows at the first moment when everyone is on top, with
nobody dangling or in the air, before it skips to the footsteps. "End the night" gives up the seconds
that it skips. They pay only if the night ends in a clean sweep.

## Throws

- Each leftover starts each night with a number of throws. At one day old, noodles and pancakes have
  6, jelly and mochi have 4, and the others have 5. It's one fewer for each further day, but never
  under 2. Nothing carries over.
- A fling costs its catapult one throw as it's let go. Hooking, loading and calling off an aim are
  free, the cheese never tires, and tiredness changes no flight.
- A catapult that spends its last throw drops to its seat, **limp**. It can't be hooked, but it can
  be loaded, flung, rescued or brought down. After ten seconds of the night's clock, clatters
  included, it has 2 throws. Only the limp recover by waiting.
- A **star** gives one throw back to the catapult that threw the catcher, up to the number with which
  it started. That ends a limp spell, without the 2 throws. A star caught off the cheese gives none.
- When the **footsteps** begin, everyone who's limp has 1 throw, and from then on flings are free.

A catapult's throws are the paper dots beside it. A limp leftover wilts, under a strip that fills as
it recovers. "Tonight's order" gives both in words. The hints name someone who can throw the next
passenger, or else say who'll recover first, and when.

## Jars

- A flight that touches a jar makes a **clatter**, and the timer drops by five seconds at that
  moment. Any touch counts, on the side or the lid, however gentle, off a catapult or the cheese.
- A flight clatters once, at its first touch. Two flights make two clatters, even at the same moment.
  Nothing else makes one, and a clatter changes no flight.
- **A clatter never shortens the footsteps,** since they always leave time for one last fling. With
  under 12 seconds left it takes the timer only to 7, and they begin. After that it costs nothing.
- Whatever a clatter takes off the timer also comes off every limp spell. If that uses up the ten
  seconds, the leftover has its 2 throws at the hit, even if the footsteps begin then too.
- There's no other fine. The seconds to spare are still what the timer shows.

The jar rocks, with a sound of its own. For a moment, a red scrap beside it shows the seconds that the
timer lost, if it lost any. A screen reader is told of each clatter.

## The morning's report

- A report goes away only by a click or a key press that began after it appeared. A key or a finger
  that's already down does nothing to it.
- Its button goes on to the next night, and so does Escape. Only "Cook up a new week" leaves the
  week's ending.

## What a reload keeps

- During a night, it gives the start of that night: everyone on the floor with their starting
  throws, all three stars, and a full clock. The leftovers, ages, rosettes, freezer and score are
  the same.
- From the moment the door opens, the verdict stands. A reload gives that morning's report, with the
  week's ending if it's over, and never counts its points twice.
- Starting again, or cooking up a new week, replaces the kept week at once. The best score and the
  sound setting stay.
- A kept week that can't be read, or that breaks a rule, gives a new Monday.
- If the browser won't save the week, the best score or the sound setting, the game still plays and
  the Sound button still works. The only sign is a note on the door, so no age is covered. It stays
  until whatever failed is next saved.
- Each open tab plays its own week. A reload gives whichever was saved last.

## Choices that the brief left open

- Each night is a new climb. The racks move, and the survivors start on the floor with the newcomer.
- Sharing a shelf with an elder is fine. Landing above one is possible, and is flagged until you put
  it right or the hand does.
- A passenger in a catapult or on the cheese is dangling. The catapult is hooked at both ends, and is
  safe.
- The hand judges the fridge as it finds it, so a leftover above a dangling elder is binned with it.
- The tape always shows, but mold may be covered, and the cards may cover the fridge.
- The page carries no font. Every age stands clear of its word, and inside its tape, in Liberation
  Sans and in DejaVu Sans.
- Every flight comes to rest in under seven seconds, so the footsteps leave time for one last fling.
- A night's clock starts at its first fling, and stops while the game is paused or hidden.
- When the clock runs out, the door waits for anyone in the air, but there are no more moves. Until
  they land, the timer says "Footsteps!" at 0 s, and a reload still gives the start of the night.
- Survivors on the floor shuffle aside while the bin is up, so that only the binned look binned.
- The hints name the youngest that can throw. If the footsteps will revive someone before its ten
  seconds are up, the hint, the order and the strip count down to the footsteps instead.
- Whoever's ten seconds end just as the footsteps begin gets the 2 throws.
- If two leftovers reach a star on the same tick, it's the elder's catapult that gets the throw.
- Once the door is open, no throws are shown, since none carry over.
- The seconds that are skipped, by "End the night" or by having everyone on top, rest nobody. So the
  limp then get 1 throw.
- A flight touches a jar when the jar gets in its way. One that skims past, or stops beside it
  without pushing, doesn't. If it comes down on two lids at once, the nearer jar rocks.
- Only the jars and the racks can be hit. The other groceries are a print on the wall.
- The week ends after Sunday, or sooner if nobody is left on the shelves.

## The rules that it keeps

These are **proved**, of the code in site/src/rules. They count time in ticks, which the page runs at
60 a second. That it does so, and calls on each rule when it should, is only tested.

The hand and the week:

- The hand comes once a night, and bins everything that's dangling or above an elder, and nothing
  else. So no survivor is above an elder. Everyone who's spared on the top shelf is honored, with a
  crown from seven days old, and nobody else is.
- Whoever was neither binned nor crowned comes back one day older, with one newcomer aged one day.
  Whether there's another night is only tested.
- A week has at most one report on each night, so none is scored twice.
- A kept week that's accepted comes back either with its night judged and over, or with a night that
  hasn't begun: everyone on the floor with its starting throws, three stars and a full clock. That
  every real week is accepted is only tested.

Moves and flights:

- No two leftovers have the same age, or the same seat. Those that aren't in the air are more than a
  tape's size apart.
- A passenger always has a catapult, which is younger than it, and hooked across its own shelf. Only
  the youngest can be on the cheese, and only while everyone else is above it.
- A move does what it says, and takes nobody else's seat. A refused move changes nothing. Only a
  flight takes a leftover up a shelf.
- The same pull on the same food at the same age gives the same flight, given the same racks, the
  same spot, and either the cheese or a catapult of the same food and age, however tired.
- What's flown is what was aimed, and no move or clatter disturbs it. The path itself, and that the
  leftover is seated on the shelf under its end, are only tested.
- Up to 16 days old, each day gives a food less spring, less slip, more cling and no more bounce. A
  fling goes by today's ages of both the catapult and the passenger. An older catapult starts it off
  more slowly, unless the pull is tiny. That nobody is flung at over 15 days old is only tested.

Throws:

- Before the footsteps, a fling costs its catapult one throw, and no other move or clatter costs any.
  Spending the last one drops it to its seat, and the limp can't be hooked.
- Nobody stays limp for over ten seconds (600 ticks) of the night's clock, clatters included, or
  once the footsteps have begun.
- Throws come back in only three ways: 2 after those ten seconds, 1 to the limp when the footsteps
  begin, and 1 for a star, to the catcher's catapult. They never pass a leftover's limit. That the
  limit is the number it began with, what that number is, and who catches a star, are only tested.

The clock and the jars:

- Once a night has begun, each tick runs its clock down. Only a clatter, "End the night", or having
  everyone on top, skips any. It's over just when the clock has run out and nothing is in the air.
- A night can't end before seven seconds (420 ticks) of footsteps. Up to the last tick, you can still
  hook, load, grab the cheese, retreat, and fling anything that's dangling.
- A flight clatters at most once, and no move makes a clatter. A clatter takes five seconds (300
  ticks) off the clock, or as much as is left before the footsteps.
- A clatter is always at one of that night's jars, at the moment that was worked out for the flight's
  first touch. Each small step of a flight is proved to spot a jar in its way. The rest is only
  tested: that every flight that touches a jar clatters, on time, that no other flight does, and that
  jars bounce a flight just as they did before they clattered.
- A night's seconds to spare are read from the timer once, when everyone is first on top, with nobody
  dangling or in the air. That the report shows them, and what it pays, are only tested.

Two things are **proved** of the hints. When nothing is in the air, they point at someone whom the
hand would bin, if there is anyone. And a tap on whoever they point at never tries to hook someone
who's limp. Their words, whom they pick to throw, their countdown, and what Space then does, are only
tested.

These are **proved** of the calls that site/src/art makes. What reaches the screen is only tested.

- A tape is lettered with its own leftover's age and no other number, and a figure's mold has a tuft
  for each day after the first. A card of throws has as many dots as it's asked for. That it's asked
  for the catapult's own number is only tested.
- A clatter's scrap is lettered with the seconds that it's given, between a minus sign and an "s".
  Like all the scene's paper, it goes under the tapes. Where it hangs is only tested.
- By night and by morning, everyone in the picture gets a tape, on top of the other paper and ink,
  except those that have been dropped in the bin or put in the freezer. That leaves out anything
  that's drawn without paper.stet, and any card or notice that the page lays over the canvas. Who's
  in the picture, where, at what age, and who counts as dropped or frozen are only tested.
- Those tapes are at least a tape's size apart, so none covers another. That each is on its own
  leftover, and that it's the mover's that slides up, is only tested.

It's **proved** that none of the page's storage slots asks for Stet's bar about a failed save. That
the door's note shows instead, with the storage full or blocked, is only tested.

A proof says nothing about a call that panics. Three things are **checked at run time**: a newcomer's
age and seat, each time one joins; that there's a free seat, each time someone lands or climbs down;
and that a kept week gives the very same reports when it's judged again, each time the page opens. So
a new version with other racks, newcomers or verdicts may refuse a week that this one kept.

These are **only tested**:

- The footsteps last seven seconds by the player's clock, give or take 0.15 s, at 10, 60 and 144
  frames a second. A stalled frame takes only a tenth of a second from them.
- Once time is up, the page offers no move. That's checked after every event of every page test.
- Every flight comes to rest in under seven seconds. slow/flights.sh flies all 241 million that play
  can give, in about six minutes, and the longest takes 6.3 s. test/flights.sh flies 17 million: all
  of each food's first night, when it's bounciest, and one pull in 199 after that.
- Flights stay inside the fridge. Older catapults throw lower, and older passengers stick for longer
  and stop sooner.
- A spread of 15,120 flights has the same paths and bumps as before the jars clattered. Each one's
  first touch is on the tick when it first differs from the same flight in a fridge with no jars.
- Every shelf has room for everyone, and weeks of random play seat everyone on a rack. Every star
  can be reached.
- A player who follows the hints, never misses, hits no jar, and takes one second to hook and two to
  load and aim, sweeps all seven nights, even at one shelf a fling and with no stars. Every catapult
  that a hint could name can lift its passenger a shelf without hitting a jar.
- In nights of random play, the throws and the timer match a plain ledger at every tick. A week that
  the version before throws kept still opens, and weeks are kept in the same form today.
- Which jar rocks, the number on its scrap, and the words that a screen reader is given. No real
  screen reader has been tried.
- The score, the hints, the pointer, touch, the keys, pausing and saving. The keys can hook, load
  and climb down wherever a drag can.
- A report outlasts keys, a finger or a mouse that were already down, and the ending outlasts
  Escape.
- The fridge is at least 300 pixels wide, or nearly as tall as the window.
- What's drawn. From the canvas's pixels, tests read the number on a tape and count the tufts, on
  Monday, on Sunday and beside the bin. In both Liberation Sans and DejaVu Sans, they check that each
  age from 1 to 16 is tall, clear of its word and inside its tape. They count a catapult's dots in
  a window 320 pixels wide. Others look at the racks, pegs, aim, pull tab, wilting, recovery strip,
  cheese, stars, rosettes, freezer and footsteps. The other lettering, including the ages in the
  freezer, and the rest of the art were only checked by eye.
- The picture always comes back whole after a graphics reset, and nothing else changes.
  test/reset.mjs crashes Chromium's graphics process by night, while paused and in the morning, and
  also takes each canvas away by itself. It compares every pixel, three frames after they're
  restored.
- No survivor's body or tape overlaps the bin, though a slack catapult's pleats can sag to its rim.

Nobody has listened to the sounds, and the difficulty has been tuned against a scripted player only.

## The code

| In site/src | |
|-|-|
| rules/ | The game, in whole numbers and fixed ticks, with no vars or views |
| play/ | Turns gestures and keys into moves, and moves into hints and cues |
| art/ | The paper, the food, the hand and the rest of the picture |
| game.stet, controls.stet | The state |
| app.stet and the rest | The views, the keys and the sound |

tools/flights is the program that times the flights. It isn't part of the page. The .mjs scripts in
test/ drive Chromium from Node, since a page test can't lose a canvas or block the storage.

It uses Stet's look, icons, dialog and shortcuts. It leaves out toasts, because a refused move is
explained on the sticky note where the hints already are, and a toast could cover the fridge.
