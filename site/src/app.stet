import icons { Icon }
import ./sheet { Sheet }

view Page() {
  <div class="app">
    <header>
      <h1><Icon name={icons.magnet}/> "Magnet Current Ramp Table"</h1>
    </header>
    <main>
      <section class="panel tables" aria-label="Tables"><Sheet/></section>
    </main>
  </div>
}
