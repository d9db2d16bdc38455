import browser
import ./art/cast
import ./art/easel { Easel }
import ./art/groceries
import ./rules/week { Week }

var week = Week()

fn paint(canvas: HTMLCanvasElement) {
  var easel = Easel.on(canvas) else return
  loop {
    now = await Window.next_frame()
    easel.begin_frame(@week.night.layout)
    groceries.draw(easel.pen, @week.night.layout, 0.0, now / 1000.0)
    cast.draw(
      easel.pen,
      @week.night.crew.members.map(it => cast.at_rest(it, now / 1000.0)),
      now / 1000.0,
    )
  }
}

view Page() {
  <main class="kitchen">
    <canvas id="fridge" role="img" aria-label="The fridge" on.mount={await paint(element)}></canvas>
  </main>
}
