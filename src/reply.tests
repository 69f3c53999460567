test "a detail goes on in a marked line after each LF or CRLF" {
  (detail, shown) = each(
    ("a\nOK b", "a\n      | OK b"),
    ("a\r\n b", "a\n      |  b"),
    ("\n\r\n", "\n      | \n      | "),
    ("a\r\r\nb\r", "a\\u\{d}\n      | b\\u\{d}"),
    ("a\n\rb", "a\n      | \\u\{d}b"),
    ("a\t\u{85}\u{2028}b", `a\u{9}\u{85}\u{2028}b`),
    (`"a\nb"`, `"a\nb"`),
  )
  expect ok("done", ["{detail}"]) == "  {shown}\nOK done\n"
}

test "no detail can be read as the end of a reply" (details: List<List<Text>>) {
  text = ok("done", details.map(lines => lines.join("\n")))
  expect text.lines().filter(line => not line.starts_with("  ")) == ["OK done"]
  expect text.ends_with("OK done\n")
  expect text.chars.all(c => c == '\n' or not c.is_unsafe_to_print())
}
