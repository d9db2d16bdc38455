// The notes on the fridge's door.
import icons { Icon }
import ./art/figure
import ./game
import ./rules/fridge
import ./rules/inspection
import ./sound

pub view Door() {
  <div class="door">
    <h1>
      <span class="oldest">"Oldest"</span>
      " "
      <span class="to-the">"to the"</span>
      " "
      <span class="top-shelf">"Top Shelf"</span>
    </h1>
    <Magnets/>
    <p class="hint" role="status">{game.hint}</p>
    <Buttons/>
    if game.has_failed_to_save or sound.has_failed_to_save {
      <section class="note" role="alert">
        <p>"This browser won't save, so a reload may lose your progress."</p>
      </section>
    }
    <PeckingOrder/>
    // Later in the week, the order needs the room.
    if Int(game.week.night.day) < 3 {
      <section class="note"><h2>"House rules"</h2><HouseRules/></section>
    }
    if game.best_score > 0 {
      <p class="best">"Best week: {game.best_score.with_commas()}"</p>
    }
  </div>
}

view Magnets() {
  night = game.week.night

  <dl class="magnets">
    <div class="day"><dt>"Night {Int(night.day) + 1} of 7"</dt><dd>{night.day.label}</dd></div>
    <div class="timer" class.urgent={night.clock.has_footsteps()}>
      <dt>{timer_label()}</dt>
      <dd>"{night.clock.seconds_left()} s"</dd>
    </div>
    <div class="score"><dt>"Score"</dt><dd>{game.week.score().with_commas()}</dd></div>
  </dl>
  <p class="sr-only" role="alert">
    if night.clock.has_footsteps() and night.clock.left > 0 { "Footsteps! One last fling." }
  </p>

  // Each clatter adds a line, so that a screen reader speaks it even if it's just like the last.
  <div class="sr-only" role="log" aria-live="polite" aria-label="Clatters">
    for i, clatter in night.clatters key i { <p>"Clatter! {loss(clatter.seconds_lost)} lost."</p> }
  </div>
}

fn loss(seconds: Int) -> Text {
  if seconds == 0 { "No time" } else { seconds.with_noun("second", "seconds") }
}

fn timer_label() -> Text {
  if not game.week.night.has_begun { return "From first fling" }
  if game.week.night.is_over() { return "Door open!" }
  if game.week.night.clock.has_footsteps() { "Footsteps!" } else { "Door opens in" }
}

view Buttons() {
  fn end_night() {
    game.call_footsteps()
    Window.focus("fridge")
  }

  // Someone who tabbed here expects the focus to stay, and someone who clicked wants the keys back.
  fn toggle_sound(event: PointerEvent) {
    sound.toggle()
    if event.click_count > 0 and not event.touch { Window.focus("fridge") }
  }

  <div class="buttons">
    <button disabled={game.week.night.clock.has_footsteps()} on.click={end_night()}>
      <Icon name={icons.footprints}/>"End the night"
    </button>
    <button disabled={not game.is_playing} on.click={game.pause()}>
      <Icon name={icons.book_open}/>"Help"
    </button>
    <button
      class="icon"
      aria-label="Sound"
      aria-pressed={sound.is_on}
      on.click={toggle_sound(event)}
    >
      <Icon name={if sound.is_on { icons.volume_2 } else { icons.volume_x }}/>
    </button>
  </div>
}

view PeckingOrder() {
  crew = game.week.night.crew

  <section class="note">
    <h2>
      if game.morning is none { "Tonight's order" } else { "Last night's order" }
    </h2>
    <ol class="roll order">
      for rank, member in crew.members {
        <li>
          <Tape age={member.age}/>
          <b>{member.food.label}</b>
          if game.morning is none { <span class="throws">{throws_left(rank)}</span> }
          match inspection.fate_of(crew, rank) {
            :dangling => <em class="at-risk">"dangling"</em>
            :out_of_rank => <em class="at-risk">"out of rank"</em>
            else => <em>{fridge.shelf_name(member.seat.shelf)}</em>
          }
        </li>
      }
    </ol>
  </section>
}

fn throws_left(rank: Size) -> Text {
  night = game.week.night
  if not night.stamina[rank].is_limp() {
    return night.stamina[rank].throws.with_noun("throw", "throws")
  }

  "recovers in {night.seconds_to_recover(rank).with_noun("second", "seconds")}"
}

pub view Tape(age: Int) {
  <span class="tape" style.background-color={figure.tape_color(age)}>
    {age.with_noun("day", "days")}
  </span>
}

pub view HouseRules() {
  <p>
    "The young throw the old, and nobody may settle above an elder. "
    "When the door opens, a hand bins anything that's dangling or out of rank."
  </p>
}
