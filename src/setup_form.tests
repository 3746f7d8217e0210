import ./samples { Drawn }

test "a form gives back the setup that it was filled with" (drawn: Drawn) {
  expect SetupForm(drawn.setup()).read() == drawn.setup()
}
