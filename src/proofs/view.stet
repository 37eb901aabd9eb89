// Nothing here is run. It's only here to be proved.
part of view

// While a voyage lasts, what's hidden from the player makes no difference to any cell of the
// screen.
pub proof fn screen_keeps_secrets(frame: Frame, a: App, b: App) {
  require look_alike(a, b) and not a.seen().is_over()

  claim identical(drawn(frame, a), drawn(frame, b))
  claim small_window_prompt(a) == small_window_prompt(b)
}

// Returns the frame after drawing on it. This is only for the claim above, which can't edit.
fn drawn(take frame: Frame, app: App) -> Frame {
  var drawing = frame
  draw_centered(edit drawing, app)
  drawing
}
