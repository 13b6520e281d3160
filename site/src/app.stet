// An ant farm to keep. The rules are in rules/, the drawing is in picture/, and the page is here.
import widgets/toasts
import ./glass { Glass }
import ./keeper
import ./rules/calendar

view Page() {
  <main class="dark">
    <header>
      <h1>"Ants Between Glass"</h1><p class="clock">{calendar.date(keeper.farm.world.now)}</p>
    </header>
    <Glass/>
    <toasts.ToastList/>
  </main>
}
