test "a cell is filled to its last character, and no further" {
  full = "#1 ".repeat(10_921) + "#234"
  var text = copy full
  expect full.size == 32_767 and take_what_fits(edit text) == full and text == ""

  text = "{full} #5"
  expect take_what_fits(edit text) == full and text == "#5"

  text = "{full}5"
  expect take_what_fits(edit text) == full.trim_suffix(" #234") and text == "#2345"
}
