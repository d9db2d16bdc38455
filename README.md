# Oldest to the Top Shelf

A cut-paper game on a 2D canvas. For seven nights you fling leftovers up a fridge in order of age,
using the young ones as catapults, before the door opens again. It's written in Stet, whose pages
are experimental, and it has only been tried in Chromium.

    stet run --watch    # serves it at http://127.0.0.1:8080, and needs Node 22.15 or later
    stet test           # the page's tests need Chromium
    stet prove

## How to play

1. **Hook.** Drag a young leftover to the pegs under a gap, and it stretches into a catapult.
2. **Fling.** Tap an elder on that shelf to load it. Pull it back, and let go.
3. **Rescue.** When the youngest is stranded, tap it to grab its elders' string of cheese, and pull
   that back too.
4. **Retreat.** Tap anything that's dangling or out of rank, and it climbs down. You can also drag
   anyone down a shelf.

On a keyboard, Space taps or lets go, the arrows choose and aim, and P pauses and lists the rest.

A survivor scores 10 × its age for each shelf that it climbed, and a gold star caught in flight is
worth 40. The top shelf wins a rosette. At seven days old it wins a crown instead, with a title, 250
points and a place in the freezer. Getting everyone to the top is worth 300, plus 5 for each second
to spare. The best score and the sound setting are saved, but a reload starts a new week.

## Choices that the brief left open

- Each night is a new climb. The racks move, and the survivors start on the floor with the newcomer.
- Sharing a shelf with an elder is fine. Landing above one is possible, and is flagged until you put
  it right or the hand does.
- A passenger in a catapult or on the cheese is dangling. The catapult is hooked at both ends, and is
  safe.
- A night's clock starts at its first fling, and stops while the game is paused or hidden.
- The week ends after Sunday, or sooner if nobody is left on the shelves.

## The rules that it keeps

These are **proved**, of the code in site/src/rules:

- The hand bins everything that's dangling or above an elder, and nothing else. So no survivor is
  above an elder. Honors are given only on the top shelf.
- No two leftovers have the same age, or the same seat.
- A leftover's catapult is always younger than it, and hooked across its own shelf.
- The same pull on the same food at the same age gives the same flight, given the same racks, the
  same spot and a catapult of the same food and age (or the cheese). What's flown is what was aimed.
- A night can't end before its clock has counted seven seconds of footsteps, or while anything is in
  the air. A fling that can be aimed is accepted up to the last tick.
- Restocking the fridge makes each survivor one day older, and adds one newcomer aged one day.
  Picking the survivors out of the report is only tested.
- At every age that a week can reach, another day gives a food less spring, less slip, more cling
  and no more bounce.

A proof says nothing about a call that panics. A newcomer's age and seat are checked each time one
joins.

These are **only tested**:

- Flights stay inside the fridge and come to rest. Older catapults throw lower, and older passengers
  stop sooner.
- Only the stranded youngest gets the cheese, and anything that's dangling can be flung.
- Every shelf has room for everyone, and every star can be reached. A player who never misses, and
  takes two seconds to load and aim, sweeps all seven nights in time.
- The score, the hints, the pointer, touch, the keys, pausing and saving.
- What's drawn. Tests read pixels of the racks, tape, mold, aim, cheese, stars, freezer and
  footsteps. The lettering and the rest of the art were only checked by eye. Tapes are drawn upright
  and over the food, though one can pass over another while it's moving or being dragged.

Nobody has listened to the sounds, and the difficulty has been tuned against a scripted player only.

## The code

| In site/src | |
|-|-|
| rules/ | The game, in whole numbers and fixed ticks, with no vars or views |
| play/ | Turns gestures and keys into moves, and moves into hints and cues |
| art/ | The paper, the food, the hand and the rest of the picture |
| game.stet, controls.stet | The state |
| app.stet and the rest | The views, the keys and the sound |

It uses Stet's look, icons, dialog and shortcuts. It leaves out toasts, because a refused move is
explained on the sticky note where the hints already are, and a toast could cover the fridge.
