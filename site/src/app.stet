import widgets/tooltips
import ./views/report { Report }

view Page() {
  <div class="app">
    <header class="top-bar"><h1>"Tie-Out"</h1></header>
    <main class="reading-desk"><Report/></main>
    <tooltips.Tooltips/>
  </div>
}
