// The Shape of Thunder: redraw a hidden lightning bolt from what a few listening posts hear.
import ./sky { Sky }

view Page() {
  <div class="page dark">
    <header>
      <h1>"The Shape of " <em>"Thunder"</em></h1>
    </header>
    <main>
      <div class="board"><Sky/></div>
    </main>
  </div>
}
