// An ant farm to keep. The rules are in rules/, the drawing is in picture/, and the page is here.
import ./glass { Glass }

view Page() {
  <main class="dark">
    <header><h1>"Ants Between Glass"</h1></header>
    <Glass/>
  </main>
}
