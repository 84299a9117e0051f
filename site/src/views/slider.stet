import ../editor

// A slider that changes the plan as it moves. `on.slide` should preview the change, and letting go
// makes that one step to undo.
pub view Slider(
  label: Str,
  least: Int,
  most: Int,
  step: Int,
  amount: Int,
  reading: Str,
  on.slide: Int,
) {
  <label class="slider">
    <span>{label}</span>
    <input
      type="range"
      aria-label={label}
      aria-valuetext={reading}
      min={least}
      max={most}
      step={step}
      value={amount}
      on.input={on.slide(value)}
      on.change={editor.finish()}
      on.blur={editor.leave_field()}
    />
    <span class="reading">{reading}</span>
  </label>
}
