// Asking the browser what has the focus.

// The id of the element that has it, if that's one of those that this selector matches.
pub fn focused_id(among: Str) -> Text? {
  Window.find(among, "id").first_where(((_, has_focus)) => has_focus)?.0
}
