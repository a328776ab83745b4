// Why a number has one spelling. The matcher counts characters, but padding works on bytes.
part of field

proof fn padding_comes_back(spelling: Str, length: Length) {
  require is_number(spelling.chars.remaining(), length)
  claim unpad(spelling).bytes.pad_start(length.least, '0') == spelling

  zeros = spelling.bytes.skip(0, "0")
  zeros_count_once(spelling.bytes, zeros)
}

proof fn zeros_count_once(text: [u8], zeros: Int) {
  require 0 <= zeros <= text.size, every at in 0..zeros { text[at] == '0' }
  decreases text.size
  claim text.char_count() == zeros + text[zeros..].char_count()

  if text.size > 0 {
    zeros_count_once(text[..text.size - 1], min(zeros, text.size - 1))
  }
}
