import ./samples

// Returns it in capitals and in small letters, by most languages' rules and by Turkish ones.
fn recasings(number: Str) -> List<Text> {
  apart = unicode.nfd(number)
  recased = [
    unicode.upper(apart),
    unicode.lower(apart),
    unicode.upper(apart.replace("i", "İ")),
    unicode.lower(unicode.nfd(number.replace("İ", "i").replace("I", "ı"))),
  ]

  recased.map(spelling => unicode.nfc(spelling))
}

test "every letter, with or without accents, is the same in capitals and in small letters" {
  accents = each("", "\u{301}", "\u{307}", "\u{323}", "\u{328}\u{307}", "\u{307}\u{301}")
  for letter in samples.all_chars()
      .filter(char => unicode.is_upper(char) or unicode.is_lower(char)) {
    number = unicode.nfc("{letter}{accents}.1")
    for twin in recasings(number) { expect number_key(twin) == number_key(number) }
  }
}

test "any number is the same in capitals and in small letters" (number: Text) {
  for twin in recasings(number) { expect number_key(twin) == number_key(number) }
}

test "numbers that differ in a letter or an accent are different" {
  numbers = "i í ï į ì j l 1 ii z ż q q\u{307} iq iq\u{307} i. и ι".split(' ').list()
  expect Set.of(numbers.map(number => number_key(number))).size == numbers.size
}
