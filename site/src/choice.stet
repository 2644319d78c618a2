// A row of buttons, one of which is chosen.

pub view Choice<T: Equal + Owned + Copy>(
  label: Str,
  options: [T],
  chosen: T,
  on.choose: T,
  name: view(T),
) {
  <div class="segmented" role="group" aria-label={label}>
    for i, option in options key i {
      <button aria-pressed={option == chosen} on.click={if option != chosen { on.choose(option) }}>
        name(option)
      </button>
    }
  </div>
}
