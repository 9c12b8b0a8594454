// A button that takes a double click as one click. The first half may change what's under the
// pointer, and the second would then send, remove or keep something that wasn't chosen.
pub view OnceButton(children: view(), on.press, ...button) {
  <button on.click={if event.click_count <= 1 { on.press() }} ...>
    children()
  </button>
}
