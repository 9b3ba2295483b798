import icons { Icon }
import ./weights_grid { WeightsSection }

view Page() {
  <div class="app">
    <header class="top-bar">
      <h1><Icon name={icons.layers}/>"Gravel Sieve Worksheet"</h1>
    </header>
    <main>
      <div class="entries"><WeightsSection/></div>
    </main>
  </div>
}
