import ./door { Door }
import ./picture { Picture }

view Page() {
  <main class="kitchen light">
    <Picture/>
    <Door/>
  </main>
}
