test "the name ends at the first colon, and the value loses the blanks around it" {
  expect parse("authorization:Bearer a:b") == Header { name: "authorization", value: "Bearer a:b" }
  expect parse("-X_2: \t é  \u{a0}\t ").line() == "-X_2: é  \u{a0}"
}

test "a header is refused unless it has a name, a colon and a value on one line" {
  expect parse(each("", "Cookie", "Cookie;", "@file")) fails Problem.no_colon
  expect parse(each("", " A", "A ", "A\t", "A.B", "é", "@a", "A\nB") + ": x") fails Problem.bad_name
  expect parse(":authority: example.com") fails Problem.bad_name
  expect parse("A:" + each("", " ", " \t ")) fails Problem.no_value
  expect parse("A:" + each("x\r\nB: y", "x\n", "\rx", "x\ty", "\n")) fails Problem.control_char
}

test "a value may hold any character but a control character" {
  for code in 0..0x200 {
    value = "x{Char.of(u32(code)) else panic("it's below the surrogates")}y"
    if code < 0x20 or 0x7f <= code <= 0x9f {
      expect parse("A: {value}") fails Problem.control_char
    } else {
      expect parse("A: {value}").value == value
    }
  }
}
