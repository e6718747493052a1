// A field for a whole number, which says what it takes when it refuses an entry.
import widgets/toasts
import ./limits { Limits }

pub view NumberField(label: Str, number: Int, limits: Limits, on.enter: Int) {
  // The value is text, since a field of numbers refuses an entry without running its handler.
  <input
    inputmode="numeric"
    aria-label={label}
    value={"{number}"}
    on.change={
      if limits.read(value) is some(entered) { on.enter(entered) } else { refuse(label, limits) }
    }
  />
}

pub fn refuse(label: Str, limits: Limits) {
  toasts.show("{label}: Give a whole number from {limits.low} to {limits.high}.", kind: :warning)
}
