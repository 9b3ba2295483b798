// One part of the worksheet, with its controls beside its heading.
pub view Section(title: Str, hint: Str, tools: view(), children: view(), ...section) {
  <section class="part" aria-label={title} ...>
    <header>
      <h2>{title}</h2>
      <div class="tools">tools()</div>
      <p class="hint">{hint}</p>
    </header>
    children()
  </section>
}
