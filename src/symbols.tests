test "the number in a badge is never smaller than small text, up to 12" {
  expect badge_label(each(0..12), vec2(0.0, 0.0), night).size >= small_text
}
