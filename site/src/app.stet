import ./door { Door }
import ./game
import ./help { HelpCard }
import ./keys
import ./picture { Picture }
import ./report { ReportCard }

view Page() {
  // This hears the keys when nothing has the focus.
  <main
    class="kitchen light"
    class.lit={game.morning is not none}
    on.keydown={if event.target_is_self { keys.press(event) }}
  >
    <Picture/>
    <Door/>
    if game.is_paused { <HelpCard/> }
    if game.report is some(filed) { <ReportCard report={filed}/> }
  </main>
}
