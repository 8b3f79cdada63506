// The ways in which a dialog comes over the garden. No year can be taken back, so none may pass
// while the garden is hidden.
import widgets/dialog
import ../passing

// A button that stops time, and opens its caller's dialog.
pub view Opener(edit is_open: Bool, children: view(), ...button) {
  tested claim if @is_open { not passing.is_busy }

  fn open() {
    if passing.is_busy { passing.take_over() }
    @is_open = true
  }

  <button ... on.click={open()}>children()</button>
}

// Stops time, and asks the question that comes before any goodbye.
pub fn agrees_to_part_with(name: Str, detail: Str) -> Bool {
  passing.take_over()
  await dialog.confirm(
    "Part with {name}?",
    detail: detail,
    accept: "Say goodbye",
    decline: "Keep her",
    is_destructive: true,
  )
}
