// Scrolling, for the room and for the lists.

// The first of `total` items to show, so that the cursor stays near the middle.
pub fn first_visible(cursor: Size, visible: Size, total: Size) -> Size {
  claim if visible > 0 and cursor < total { result <= cursor < result + visible }

  (cursor - visible / 2).clamp(0, max(total - visible, 0))
}
