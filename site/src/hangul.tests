test "a syllable comes apart into its letters" {
  expect take_apart('가') == Syllable { initial: "ㄱ", vowel: :a, final: "" }
  expect take_apart('꿩') == Syllable { initial: "ㄱㄱ", vowel: :wo, final: "ㅇ" }
  expect take_apart('닭') == Syllable { initial: "ㄷ", vowel: :a, final: "ㄹㄱ" }
  expect take_apart('힣') == Syllable { initial: "ㅎ", vowel: :i, final: "ㅎ" }
  expect take_apart('A') is none
}

test "a second word goes under the first" {
  expect lettering("니") == "M0 8L0 97L52 97M87 0L87 112"
  expect lettering("니 니") == lettering("니") + "M0 154L0 243L52 243M87 146L87 258"
}

test "any text can be lettered" (words: Text) { _ = lettering(words) }
