import icons { Icon }
import ./blend_map { MapSection }
import ./chart { Chart }
import ./limits_grid { LimitsSection }
import ./passing_table { PassingSection }
import ./pile_list { PilesSection }
import ./verdict { Verdict }
import ./weights_grid { WeightsSection }

view Page() {
  <div class="app">
    <header class="top-bar">
      <h1><Icon name={icons.layers}/>"Gravel Sieve Worksheet"</h1>
      <nav aria-label="Sections">
        <a href="#piles">"Piles"</a>
        <a href="#weights">"Weights"</a>
        <a href="#passing">"Passing"</a>
        <a href="#limits">"Limits"</a>
        <a href="#map">"Map"</a>
      </nav>
    </header>
    <main>
      <section class="part answer" aria-label="Blend"><Verdict/><Chart/></section>
      <div class="entries">
        <PilesSection/>
        <WeightsSection/>
        <PassingSection/>
        <LimitsSection/>
        <MapSection/>
      </div>
    </main>
  </div>
}
