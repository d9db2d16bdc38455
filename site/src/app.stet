import ./door { Door }
import ./game
import ./picture { Picture }
import ./report { ReportCard }

view Page() {
  <main class="kitchen light">
    <Picture/>
    <Door/>
    if game.report is some(filed) { <ReportCard report={filed}/> }
  </main>
}
