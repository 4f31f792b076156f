import widgets/toasts

// This is there for as long as a canvas can't be drawn. A browser usually hands it back in a
// second.
pub view BlankNotice() {
  task warn {
    await sleep(5s)
    notice = "The serpent can’t be drawn just now. Reload the page to carry on."
    _ = await toasts.show_with_button(notice, "OK", kind: :warning, duration: 0s)
  }
}
