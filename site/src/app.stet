import ./door { Door }
import ./game
import ./help { HelpCard }
import ./picture { Picture }
import ./report { ReportCard }

view Page() {
  <main class="kitchen light" class.lit={game.morning is not none}>
    <Picture/>
    <Door/>
    if game.is_paused { <HelpCard/> }
    if game.report is some(filed) { <ReportCard report={filed}/> }
  </main>
}
