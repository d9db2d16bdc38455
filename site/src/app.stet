import ./game
import ./picture { Picture }

view Page() {
  <main class="kitchen">
    <Picture/>
    <p class="hint" role="status">{game.hint}</p>
  </main>
}
