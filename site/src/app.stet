import ./screens/panel { Panel }
import ./screens/stage { Stage }

view Page() {
  <div class="app dark">
    <header><h1>"Backing the Trailer"</h1></header>
    <main class="drill"><Stage/><Panel/></main>
  </div>
}
