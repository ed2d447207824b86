// The notices and the business of each room begin at the top, so the keyboard goes there too.
pub fn go_to_top() {
  Window.focus("business")
  Window.scroll_to("top")
}
