// Keys that every page has to read in the same way.
import extra/term_ui as ui

// An arrow is sent as Esc and then [ or O, so those two still arrive as Alt keys if they're pressed
// straight after Esc. Neither does anything once Esc has cancelled.
pub fn is_escape_pressed(help: Str = "") -> Bool {
  ui.is_pressed(:escape, help: help)
    or ui.is_pressed(:char('['), mods: :alt)
    or ui.is_pressed(:char('O'), mods: :alt)
}
