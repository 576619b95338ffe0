// What the page scrolls to by itself.

// This scrolls no further than it must. If the window can't hold both, the squares come first.
pub fn show_rice() {
  Window.scroll_into_view("speech")
  Window.scroll_into_view("squares")
}

pub fn show_top() { Window.scroll_to("app") }
