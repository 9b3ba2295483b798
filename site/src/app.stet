import icons { Icon }
import ./pile_list { PilesSection }
import ./weights_grid { WeightsSection }

view Page() {
  <div class="app">
    <header class="top-bar">
      <h1><Icon name={icons.layers}/>"Gravel Sieve Worksheet"</h1>
    </header>
    <main>
      <div class="entries">
        <PilesSection/>
        <WeightsSection/>
      </div>
    </main>
  </div>
}
