// The card that shows while the game is paused.
import widgets/dialog
import widgets/shortcuts
import ./door { HouseRules }
import ./game
import ./keys
import ./rules/countdown
import ./rules/inspection

pub view HelpCard() {
  <dialog.Dialog class="card-of-paper" aria-label="How to play" on.close={game.resume()}>
    <h2>"Paused, and keeping cool"</h2>
    <button class="primary" autofocus on.click={game.resume()}>"Carry on"</button>
    <HouseRules/>
    <dl class="steps">
      <dt>"Hook"</dt>
      <dd>"Drag a young leftover to the pegs. The fresher it is, the harder it throws."</dd>
      <dt>"Fling"</dt>
      <dd>"Tap an elder on the same shelf to load it. Pull it back, and let go."</dd>
      <dt>"Rescue"</dt>
      <dd>"When the youngest is stranded, tap it for cheese, and pull that back too."</dd>
      <dt>"Retreat"</dt>
      <dd>"Tap anything that's dangling or out of rank, and it climbs down."</dd>
      <dt>"Throws"</dt>
      <dd>
        "Each fling costs its catapult one throw, and the dots beside it show how many are left. "
        "Fresh food starts a night with 4 to 6, and one fewer for each further day, but never "
        "under 2. The cheese never tires, and tiredness changes no flight."
      </dd>
      <dt>"Limp"</dt>
      <dd>
        "After its last throw, a catapult goes limp. It can be flung, but not hooked. "
        "Ten seconds later it has 2 throws again. Only the limp recover by waiting."
      </dd>
      <dt>"Stars"</dt>
      <dd>
        "A star gives one throw back to the catapult that threw the catcher, even if it's limp."
      </dd>
      <dt>"Fright"</dt>
      <dd>"When the footsteps begin, the limp have 1 throw at once, and every fling is free."</dd>
      <dt>"Jars"</dt>
      <dd>
        "A flight that touches a jar clatters once, and the timer drops by "
        "{countdown.clatter_seconds} seconds. It never shortens the footsteps."
      </dd>
    </dl>
    <p>
      "Each survivor scores 10 × its age for every shelf that it has climbed. The top shelf wins a "
      "rosette, or at {inspection.crowning_age} days old, a crown, {inspection.crown_points} points "
      "and eternity in the freezer. "
      "A crown goes by the age during the night, before the morning adds a day. "
      "Getting everyone up there is worth {inspection.sweep_points}, "
      "plus {inspection.points_per_spare_second} for each second to spare. "
      "A gold star is worth {inspection.star_points}."
    </p>
    <details><summary>"Keys"</summary><shortcuts.Sheet commands={keys.commands}/></details>
    <button on.click={game.start_over()}>"Throw it all out and start again"</button>
  </dialog.Dialog>
}
