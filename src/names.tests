fn clash(one: Str, other: Str) -> Bool { differ_only_in_capitals(tidy(one), tidy(other)) }

test "names differ only in capitals, in any alphabet" {
  (one, other) = each(
    ("Lone Rock", "lONE rOCK"),
    ("Öja", "o\u{308}ja"),
    ("Остров", "ОСТРОВ"),
    ("Νήσος", "ΝΉΣΟΣ"),
    ("Θρᾴκη", "ΘΡΆ\u{345}ΚΗ"),
    ("Straße", "STRAẞE"),
    ("İmralı", "imralı"),
    ("İmralı", "i\u{307}mralı"),
    ("Kızıl Point", "KIZIL POINT"),
    ("H\u{331}of", "ẖof"),
  )
  expect clash(one, other) and clash(other, one)
}

test "no other slip in spelling is guessed at" {
  (one, other) = each(
    ("Rock", "Rock"),
    ("Rock", "rocks"),
    ("Lone Rock", "lonerock"),
    ("Öja", "oja"),
    ("Νήσος", "ΝΗΣΟΣ"),
    ("Straße", "STRASSE"),
    ("Θρᾴκη", "ΘΡΆΙΚΗ"),
    ("Kır", "kir"),
    ("İmralı", "Imralı"),
    ("Oja", "оja"),  // The second has a Cyrillic о.
  )
  expect not clash(one, other) and not clash(other, one)
}

test "every letter that has another case clashes with it" {
  for code in 0..0x20000 {
    if code == 0x345 { continue }  // This is the mark under ᾳ, and not a letter of its own.
    c = Char.of(u32(code)) else continue
    for recased in [unicode.lower_char(c), unicode.upper_char(c), unicode.title_char(c)] {
      (one, other) = (tidy("x{c}y"), tidy("x{recased}y"))
      expect one == other or differ_only_in_capitals(one, other)
    }
  }
}
