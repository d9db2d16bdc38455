# Oldest to the Top Shelf

A cut-paper game on a 2D canvas. For seven nights you fling leftovers up a fridge in order of age,
using the young ones as catapults, before the door opens again. It's written in Stet, whose pages
are experimental, and it has only been tried in Chromium.

    stet run --watch    # serves it at http://127.0.0.1:8080, and needs Node 22.15 or later
    stet test           # the page's tests need Chromium
    stet test --scripts # also times the flights, and reads the tapes in DejaVu Sans
    stet prove
    slow/flights.sh     # times every flight, after a change to the menu, the racks or the physics

## How to play

1. **Hook.** Drag a young leftover to the pegs under a gap, and it stretches into a catapult.
2. **Fling.** Tap an elder on that shelf to load it. Pull it back, by its body or its tab, and let
   go.
3. **Rescue.** When the youngest is stranded, tap it to grab its elders' string of cheese, and pull
   that back too.
4. **Retreat.** Tap anything that's dangling or out of rank, and it climbs down. You can also drag
   anyone down a shelf.

On a keyboard, Space taps or lets go, the arrows choose and aim, X climbs down a shelf, and P pauses
and lists the rest. While someone is dangling the arrows only aim, so fling it or press S first.

A survivor scores 10 × its age for each shelf that it climbed, and a gold star caught in flight is
worth 40. The top shelf wins a rosette. At seven days old it wins a crown instead, with a title, 250
points and a place in the freezer. Getting everyone to the top is worth 300, plus 5 for each second
to spare.

The seconds to spare are what the timer shows at the first moment when everyone is on top, with
nobody dangling or in the air, before it skips to the footsteps. "End the night" gives up the seconds
that it skips. They pay only if the night ends in a clean sweep.

## Throws

- Each leftover starts each night with a number of throws. At one day old, noodles and pancakes have
  6, jelly and mochi have 4, and the others have 5. It's one fewer for each further day, but never
  under 2. Nothing carries over.
- A fling costs its catapult one throw as it's let go. Hooking, loading and calling off an aim are
  free, the cheese never tires, and tiredness changes no flight.
- A catapult that spends its last throw drops to its seat, **limp**. It can't be hooked, but it can
  be loaded, flung, rescued or brought down. After ten seconds of play it has 2 throws. Only the
  limp recover by waiting.
- A **star** gives one throw back to the catapult that threw the catcher, up to the number with which
  it started. That ends a limp spell, without the 2 throws. A star caught off the cheese gives none.
- When the **footsteps** begin, everyone who's limp has 1 throw, and from then on flings are free.

A catapult's throws are the paper dots beside it. A limp leftover wilts, under a strip that fills as
it recovers. "Tonight's order" gives both in words. The hints name someone who can throw the next
passenger, or else say who'll recover first, and when.

## Jars

- A flight that touches a jar makes a **clatter**, and the timer drops by five seconds at that
  moment. Any touch counts, on the side or the lid, however gentle, off a catapult or the cheese.
- A flight clatters once, at its first touch. Two flights make two clatters, even at the same moment.
  Nothing else makes one, and a clatter changes no flight.
- **A clatter never shortens the footsteps,** since they always leave time for one last fling. With
  under 12 seconds left it takes the timer only to 7, and they begin. After that it costs nothing.
- There's no other fine. The seconds to spare are still what the timer shows.

The jar rocks, with a sound of its own. For a moment, a red scrap beside it shows the seconds that the
timer lost, if it lost any. A screen reader is told of each clatter.

## What a reload keeps

- During a night, it gives the start of that night: everyone on the floor with their starting
  throws, all three stars, and a full clock. The leftovers, ages, rosettes, freezer and score are
  the same.
- From the moment the door opens, the verdict stands. A reload gives that morning's report, with the
  week's ending if it's over, and never counts its points twice.
- Starting again, or cooking up a new week, replaces the kept week at once. The best score and the
  sound setting stay.
- A kept week that can't be read, or that breaks a rule, gives a new Monday. If the browser won't
  save, the game still plays, and a note on the door says so.
- Each open tab plays its own week. A reload gives whichever was saved last.

## Choices that the brief left open

- Each night is a new climb. The racks move, and the survivors start on the floor with the newcomer.
- Sharing a shelf with an elder is fine. Landing above one is possible, and is flagged until you put
  it right or the hand does.
- A passenger in a catapult or on the cheese is dangling. The catapult is hooked at both ends, and is
  safe.
- The hand judges the fridge as it finds it, so a leftover above a dangling elder is binned with it.
- The tape always shows, but mold may be covered, and the cards may cover the fridge.
- The page carries no font. Every age stands clear of its word, and inside its tape, in Liberation
  Sans and in DejaVu Sans.
- Every flight comes to rest in under seven seconds, so the footsteps leave time for one last fling.
- A night's clock starts at its first fling, and stops while the game is paused or hidden.
- When the clock runs out, the door waits for anyone in the air, but there are no more moves. Until
  they land, the timer says "Footsteps!" at 0 s, and a reload still gives the start of the night.
- Survivors on the floor shuffle aside while the bin is up, so that only the binned look binned.
- The hints name the youngest that can throw. If the footsteps will revive someone before its ten
  seconds are up, the hint, the order and the strip count down to the footsteps instead.
- Whoever's ten seconds end just as the footsteps begin gets the 2 throws.
- If two leftovers reach a star on the same tick, it's the elder's catapult that gets the throw.
- Once the door is open, no throws are shown, since none carry over.
- A clatter brings the door nearer, but no time passes, so it takes nothing off a limp spell's ten
  seconds. If it starts the footsteps, they revive the limp as usual.
- A flight touches a jar when the jar gets in its way. One that skims past, or stops beside it
  without pushing, doesn't. If it comes down on two lids at once, the nearer jar rocks.
- Only the jars and the racks can be hit. The other groceries are a print on the wall.
- The week ends after Sunday, or sooner if nobody is left on the shelves.

## The rules that it keeps

These are **proved**, of the code in site/src/rules:

- The hand comes once a night, and bins everything that's dangling or above an elder, and nothing
  else. So no survivor is above an elder. Everyone who's spared on the top shelf is honored, with a
  crown from seven days old, and nobody else is.
- Whoever was neither binned nor crowned comes back one day older, with one newcomer aged one day.
  Whether there's another night is only tested.
- No two leftovers have the same age, or the same seat.
- A passenger always has a catapult, which is younger than it, and hooked across its own shelf. Only
  the youngest can be on the cheese, and only while everyone else is above it.
- The same pull on the same food at the same age gives the same flight, given the same racks, the
  same spot and a catapult of the same food and age (or the cheese), however tired that is. What's
  flown is what was aimed: no move disturbs it, and it lands on the shelf where its path ends.
- Before the footsteps, a fling costs its catapult one throw, which it had to spend, and no other
  move costs any. The last one drops it to its seat. The limp can't be hooked, and a refused move
  changes nothing.
- Nobody stays limp for over 600 ticks of the clock, or once the footsteps have begun. Throws come
  back only by that rest (2), by fright (1), or by a star (1, to the catcher's catapult), and never
  to more than the night began with. How many it begins with, and who catches a star, are only
  tested.
- A move does what it says, and takes nobody else's seat. Only a flight takes a leftover up a shelf.
- Once a night has begun, each tick runs its clock down. Only a clatter, "End the night", or having
  everyone on top, skips any. It's over just when the clock has run out and nothing is in the air.
- Each step of a flight notes a jar just if it would have run into one, and only the first is kept.
  Noting it changes nothing else about the flight, and it's always one of that night's jars. That a
  flight's first touch is dated to the tick of that step is only tested.
- A flight clatters on the tick of its first touch and on no other, and no move makes a clatter.
  Each takes 300 ticks off the clock, or as many as are left before the footsteps, and no clatter
  disturbs a flight or costs a throw.
- A night can't end before its clock has counted 420 ticks of footsteps. Up to the last of them, you
  can hook anyone, load, grab the cheese, retreat, and fling anything that's dangling. That those
  ticks last seven seconds is only tested.
- A night's seconds to spare are read from the timer once, at the first tick or "End the night" that
  finds everyone on top, with nobody dangling or in the air. What the report pays is only tested.
- A week has at most one report on each night, so none is scored twice.
- A kept week that's accepted comes back either with its night judged and over, or with a night that
  hasn't begun: everyone on the floor with its starting throws, three stars and a full clock. That
  every real week is accepted, and when the page saves one, are only tested.
- Up to 16 days old, each day gives a food less spring, less slip, more cling and no more bounce.
  The fling that you get goes by today's ages of both the catapult and the passenger, and an older
  catapult starts it off more slowly, for a pull of three units or more across or down. The rest of
  the flight is only tested, as is that nobody is flung at over 15 days old.
- Leftovers that aren't in the air are at least 80 units apart across, or 100 up and down, which is
  more than a tape's size.

It's also **proved** that when nothing is in the air, the advice points at someone whom the hand
would bin, if there is anyone, and that a tap on whoever it points at never tries to hook someone
who's limp. Its words, whom it picks to throw, its countdown, and what Space then does, are only
tested.

These are **proved** of the calls that site/src/art makes. What reaches the screen is only tested.

- A tape is lettered with its own leftover's age and no other number, and a figure's mold has a tuft
  for each day after the first. A card of throws has as many dots as it's asked for. That it's asked
  for the catapult's own number is only tested.
- A clatter's scrap is lettered with the seconds that it's given, between a minus sign and an "s".
  Like all the scene's paper, it goes under the tapes. Where it hangs is only tested.
- By night and by morning, everyone on the stage gets a tape after the scene's other paper and ink,
  except those that have been dropped in the bin or put in the freezer. That doesn't cover code that
  uses the pen without paper.stet. Who's on the stage, where, at what age, and who counts as dropped
  or frozen are only tested.
- Those tapes are at least 76 units apart across or 36 up and down, which is a tilted tape's size.
  That each is on its own leftover, and that it's the mover's that slides up, is only tested.

A proof says nothing about a call that panics. Three things are **checked at run time**: a newcomer's
age and seat, each time one joins; that there's a free seat, each time someone lands or climbs down;
and that a kept week gives the very same reports when it's judged again, each time the page opens. So
a new version with other racks, newcomers or verdicts may refuse a week that this one kept.

These are **only tested**:

- The footsteps last seven seconds by the player's clock, give or take 0.15 s, at 10, 60 and 144
  frames a second. A stalled frame takes only a tenth of a second from them.
- Once time is up, the page offers no move. That's checked after every event of every page test.
- Every flight comes to rest in under seven seconds. slow/flights.sh flies all 241 million that play
  can give, in about six minutes, and the longest takes 6.3 s. test/flights.sh flies 17 million: all
  of each food's first night, when it's bounciest, and one pull in 199 after that.
- Flights stay inside the fridge. Older catapults throw lower, and older passengers stick for longer
  and stop sooner.
- A spread of 15,120 flights has the same paths and bumps as before the jars clattered. Each one's
  first touch is on the tick when it first differs from the same flight in a fridge with no jars.
- Every shelf has room for everyone, and weeks of random play seat everyone on a rack. Every star
  can be reached.
- A player who follows the hints, never misses, hits no jar, and takes one second to hook and two to
  load and aim, sweeps all seven nights, even at one shelf a fling and with no stars. Every catapult
  that a hint could name can lift its passenger a shelf without hitting a jar.
- In nights of random play, the throws and the timer match a plain ledger at every tick. A week that
  the version before throws kept still opens, and weeks are kept in the same form today.
- Which jar rocks, the number on its scrap, and the words that a screen reader is given. No real
  screen reader has been tried.
- The score, the hints, the pointer, touch, the keys, pausing and saving, and that the page calls on
  each rule when it should. The keys can hook, load and climb down wherever a drag can.
- The fridge is at least 300 pixels wide, or nearly as tall as the window.
- What's drawn. From the canvas's pixels, tests read the number on a tape and count the tufts, on
  Monday, on Sunday and beside the bin. In both Liberation Sans and DejaVu Sans, they check that each
  age from 1 to 16 is tall, clear of its word and inside its tape. They count a catapult's dots in
  a window 320 pixels wide. Others look at the racks, pegs, aim, pull tab, wilting, recovery strip,
  cheese, stars, rosettes, freezer and footsteps. The other lettering, including the ages in the
  freezer, and the rest of the art were only checked by eye.
- No survivor's body or tape overlaps the bin, though a slack catapult's pleats can sag to its rim.

Nobody has listened to the sounds, and the difficulty has been tuned against a scripted player only.

## The code

| In site/src | |
|-|-|
| rules/ | The game, in whole numbers and fixed ticks, with no vars or views |
| play/ | Turns gestures and keys into moves, and moves into hints and cues |
| art/ | The paper, the food, the hand and the rest of the picture |
| game.stet, controls.stet | The state |
| app.stet and the rest | The views, the keys and the sound |

tools/flights is the program that times the flights. It isn't part of the page.

It uses Stet's look, icons, dialog and shortcuts. It leaves out toasts, because a refused move is
explained on the sticky note where the hints already are, and a toast could cover the fridge.
