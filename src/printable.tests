import printf

test "a name is printable just when the report would leave it as it is" {
  for code_point in 0..=0x10ffff {
    name = "L{Char.of(u32(code_point)) else continue}X"
    expect is_printable(name) == (printf.replace_control_chars(name) == name)
  }
}
