// A button that moves the drill on. Each screen's buttons appear where the last one's were, so the
// second half of a double click, or an Enter that's held down, mustn't press one.
pub view StepButton(on.press, children: view(), ...button) {
  <button
    on.click={if event.click_count <= 1 { on.press() }}
    on.keydown={if event.repeat and event.key == "Enter" { event.prevent_default() }}
    ...
  >
    children()
  </button>
}
