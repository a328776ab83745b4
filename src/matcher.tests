// Returns those of the words that match.
fn Matcher.select(self, words: Str) -> Text {
  words.words().filter(word => @matches(word)).join(" ")
}

test "a word matches only in full, even if it begins another" {
  matcher = Matcher.of_words(["CU", "C", "CUT", "Ü"])
  expect matcher.select("C CU CUT CUTS U cu Ü") == "C CU CUT Ü"
  expect not matcher.matches("")
}

test "text keeps to its characters and its length" {
  allowed = [CharRange { low: 'a', high: 'c' }, CharRange { low: 'é', high: 'é' }]
  words = "a ab céa abca ad Ab"
  expect Matcher.of_text(allowed, Length { least: 2, most: 3 }).select(words) == "ab céa"
  expect Matcher.of_text(allowed, Length { least: 2, most: none }).select(words) == "ab céa abca"
}

test "a number has only the zeros that pad it" {
  words = "0 7 00 07 70 007 700 7000 7a"
  expect Matcher.of_number(Length { least: 2, most: 2 }).select(words) == "00 07 70"
  expect Matcher.of_number(Length { least: 2, most: 3 }).select(words) == "00 07 70 700"
  expect Matcher.of_number(Length { least: 1, most: none }).select(words) == "0 7 70 700 7000"
}
