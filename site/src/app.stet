import ./pictures/plan { Plan }
import ./rules/drill { Drill }

view Page() {
  live yard = Drill().current.situation().yard

  <div class="app dark">
    <header><h1>"Backing the Trailer"</h1></header>
    <main><Plan yard={@yard} pose={@yard.start} turns={0.0}/></main>
  </div>
}
