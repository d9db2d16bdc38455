import storage
import ./door { Door }
import ./game
import ./help { HelpCard }
import ./keys
import ./picture { Picture }
import ./report { ReportCard }

// The bar that Stet shows for a failed save would cover the tapes, so the door has a note instead.
claim before storage.slot(shows_notice: shows_bar) { not shows_bar }

view Page() {
  // This hears the keys when nothing has the focus.
  <main
    class="kitchen light"
    class.lit={game.morning is not none}
    on.keydown={if event.target_is_self { keys.press(event) }}
  >
    <Picture/>
    <Door/>
    if game.is_paused { <HelpCard/> }
    if game.report is some(filed) { <ReportCard report={filed}/> }
  </main>
}
