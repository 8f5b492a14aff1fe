// Unicode's own tables say what can be seen.
test "every character that can be seen tells names apart, and no other does" {
  set_time_limit(120s)
  for code in 0..=0x10ffff {
    char = Char.of(u32(code)) else continue
    if char.is_space() {
      expect name_in("{char}RIC{char}4 {char}a{char}") == "RIC 4 a"
      expect name_in("{char}") is none
    } else if unicode.is_default_ignorable(char) or unicode.category(char) is :control {
      expect name_in("{char} Ni{char}\u{302}mes {char} 4{char}") == "Nîmes 4"
      expect name_in("{char}") is none
    } else {
      expect name_in("4{char}4") == unicode.nfc("4{char}4")
    }
  }
}
