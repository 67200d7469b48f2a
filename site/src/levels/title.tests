test "a title has 1 to 24 characters, however many bytes they take, and something that shows" {
  for title in ["a", " a ", "x".repeat(24), "🐧".repeat(24)] { expect Title.of(title) is not none }
  for title in ["", "  ", "\t\n", "\u{a0}\u{3000}", "\u{200b} \u{feff}", "x".repeat(25)] {
    expect Title.of(title) is none
  }
}

test "a full title takes no more typing, and a long paste is cut short" {
  full = "x".repeat(24)
  expect after_typing("ab", "abc") == "abc" and after_typing(full, full[1..]) == full[1..]
  expect after_typing(full, "y{full}") == full
  expect after_typing("ab", "🐧".repeat(30)) == "🐧".repeat(24)
}
