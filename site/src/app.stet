import browser
import icons { Icon }
import widgets/toasts
import widgets/tooltips
import ./blend_map { MapSection }
import ./chart { Chart }
import ./desk
import ./limits_grid { LimitsSection }
import ./passing_table { PassingSection }
import ./pile_list { PilesSection }
import ./text_field { TextField, finish_entry }
import ./toolbar { Toolbar }
import ./undo_keys
import ./verdict { Verdict }
import ./weights_grid { WeightsSection }

// Closing or printing the page doesn't take the focus from a field.
fn finish_entries_in_time() {
  window.on_beforeunload(_ => finish_entry())
  window.on_beforeprint(_ => finish_entry())
}

view Page() {
  <div
    on.mount={
      finish_entries_in_time()
      undo_keys.listen()
    }
  >
    <TopBar/>
    if desk.is_unreadable {
      <p class="alert warning" role="alert">
        "The worksheet that was saved in this browser couldn't be read, so this is the example."
      </p>
    }
    <main>
      <section class="part answer" aria-label="Blend"><Verdict/><Chart/></section>
      <div class="entries">
        <PilesSection/>
        <WeightsSection/>
        <PassingSection/>
        <LimitsSection/>
        <MapSection/>
      </div>
    </main>
    <toasts.ToastList/>
    <tooltips.Tooltips/>
  </div>
}

view TopBar() {
  <header class="top-bar">
    <h1><Icon name={icons.layers}/>"Gravel Sieve Worksheet"</h1>
    <TextField
      class="job"
      aria-label="Job or customer"
      placeholder="Job or customer"
      entered={desk.sheet.job}
      on.change={desk.change(sheet => sheet.job = value)}
    />
    <p class="printed-job">{desk.sheet.job}</p>
    <nav aria-label="Sections">
      <a href="#piles">"Piles"</a>
      <a href="#weights">"Weights"</a>
      <a href="#passing">"Passing"</a>
      <a href="#limits">"Limits"</a>
      <a href="#map">"Map"</a>
    </nav>
    <Toolbar/>
  </header>
}
