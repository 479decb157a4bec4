fn compare(before: Str, after: Str) -> (Size, Size, Text) {
  Difference { at, erased, typed } = between(before.char_list(), after.char_list())
  (at, erased, typed.map(char => "{char}").join(""))
}

test "only what lies between the shared beginning and ending is replaced" {
  expect compare("print(aa)", "pront(aa)") == (2, 1, "o")
  expect compare("a-b-c", "a+b+c") == (1, 3, "+b+")
  expect compare("ação", "açõo") == (2, 1, "õ")
  expect compare("", "oi") == (0, 0, "oi")
  expect compare("oi", "") == (0, 2, "")
  expect compare("oi", "oi") == (2, 0, "")
}

test "where the beginning and the ending could overlap, the beginning wins" {
  expect compare("print(aa)", "print(aaa)") == (8, 0, "a")
  expect compare("abab", "ab") == (2, 2, "")
}
