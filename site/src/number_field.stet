// A field for one number. It's given text, since a field that's tied to a number doesn't take both
// decimal marks, and can't say what it wants.
import browser
import widgets/toasts
import ./entry { Kind }
import ./text_field { TextField }

// `locale.decimal_mark` would give the page's mark, and not that of the browser's language.
var local_mark = if NumberFormat(navigator.language).format(0.5).has(',') { "," } else { "." }

// A blank is entered as none, unless the number `is_needed`.
pub view NumberField<T: Shown + Owned + Copy>(
  label: Str,
  number: T?,
  kind: Kind<T>,
  is_needed: Bool = false,
  on.enter: T?,
  ...input,
) {
  live text = if number is some(it) { "{it}" } else { "" }

  fn finish(typed: Str) {
    found = kind.read(typed, local_mark: @local_mark)
    if found is none and (is_needed or not typed.is_blank()) {
      return toasts.show("{label} {kind.wanted}. It wasn't changed.", kind: :error, duration: 15s)
    }

    on.enter(found)
  }

  <TextField aria-label={label} inputmode="decimal" entered={@text} on.change={finish(value)} .../>
}
