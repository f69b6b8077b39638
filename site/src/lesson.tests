test "a name has 1 to 40 characters, however many bytes they take" {
  expect Name.of("") is none and Name.of("a") is not none
  expect Name.of("É".repeat(40)) is not none and Name.of("a".repeat(41)) is none
}
