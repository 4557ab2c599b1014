test "no blank or invisible character turns a name into a new one" {
  for code in 0..=0x10ffff {
    char = Char.of(code) else continue
    is_blank = unicode.category(char).label is "Cc" | "Cf" | "Zs" | "Zl" | "Zp"
    if not is_blank and not unicode.is_default_ignorable(char) { continue }
    for name in ["{char}Bo Li", "Bo {char}Li", "Bo Li{char}"] {
      expect not is_visible(name) or key(name) == key("Bo Li")
    }
  }
}

test "a letter's case and form make no new name, but another letter does" {
  expect key(each("JOSÉ", "Jose\u{301}", "Ｊosé")) == key("José")
  expect key(each("Jose", "Jo sé", "José B")) != key("José")

  // Persian joins or parts letters with characters that don't show by themselves.
  expect key("علی\u{200c}رضا") == key("علیرضا")
}

expect single_spaced(" B\u{feff}o \u{a0}\nLi ") == "B\u{feff}o Li"
expect is_visible(each("José O’Neil", "李 雷", "דנה", "علی\u{200c}رضا", "Bo 🚀"))
