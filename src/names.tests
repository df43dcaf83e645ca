import ./helpers { invisible_chars }

test "capitals, spaces at either end and the form of an accent don't count" {
  (a, b) = each(
    ("CV-1", "cv-1"),
    ("Pe\u{f1}a", "PEN\u{303}A"),
    ("Vi\u{1ec7}t", "VIE\u{302}\u{323}T"),
    ("Οδός", "ΟΔΌΣ"),
    ("Straße", "STRASSE"),
    ("O-1", " \u{a0}O-1\t\u{3000}"),
  )
  expect key(a) == key(b)
}

test "no invisible character counts, even beyond a space or between a letter and its accent" {
  for char in invisible_chars() {
    expect key("{char} P{char}en{char}\u{303}a {char}") == key("Pe\u{f1}a")
  }
}

test "a name in ASCII is the same with an invisible character added" {
  for byte in 0..128 {
    char = Char(u8(byte))
    expect key("{char}A{char}a{char}") == key("{char}A{char}a{char}\u{200e}")
  }
}

test "everything else counts, and letters that resemble each other stay different" {
  (a, b) = each(
    ("Peña", "Pena"),
    ("CV 1", "CV1"),
    ("CV 1", "CV  1"),
    ("CV 1", "CV\u{a0}1"),
    ("CV-1", "CV\u{2013}1"),
    ("O-1", "0-1"),
    ("CV-1", "\u{421}V-1"),
    ("CV-1", "\u{ff23}V-1"),
    ("O-2", "O-²"),
    ("O-2", "O-2\u{2801}"),
  )
  expect key(a) != key(b)
}

test "capitals are Unicode's usual ones, and not those of Turkish" {
  expect key("IŞIK") == key("işik")
  expect key("IŞIK") != key("Işık")
}

test "any name is the same in lower case, and with its accents joined or apart" (name: Text) {
  for respelled in [unicode.lower(name), unicode.nfc(name), unicode.nfd(name)] {
    expect key(respelled) == key(name)
  }
}
