// Relates a text's letters to its bytes.
part of places

pub proof fn letters_join(whole: Str, first: Str, second: Str) {
  require whole == first + second
  claim letters_of(whole) == letters_of(first) + letters_of(second)

  letters_are_code_points(whole)
  letters_are_code_points(first)
  letters_are_code_points(second)
  utf8_chars_join(first, second)
}

proof fn letters_are_code_points(text: Str) {
  claim letters_of(text).map(letter => Int(u32(letter))) == utf8_chars(text)

  prove letters_of(text) == text.char_list()
}

proof fn has_first_letter(whole: Str, letter: Char, rest: Str) {
  require utf8_whole(whole, 0), Int(letter) == utf8_point(whole, 0)
  require rest == whole.bytes[utf8_width(whole[0])..]
  claim letters_of(whole) == [letter] + letters_of(rest)

  letters_are_code_points(whole)
  letters_are_code_points(rest)
}

proof fn has_last_letter(whole: Str, rest: Str, letter: Char) {
  require rest.size < whole.size, rest == whole.bytes[..rest.size]
  require utf8_whole(whole, rest.size), Int(letter) == utf8_point(whole, rest.size)
  require rest.size + utf8_width(whole[rest.size]) == whole.size
  claim letters_of(whole).reversed() == [letter] + letters_of(rest).reversed()

  last = whole[rest.size..]
  letters_join(whole, rest, last)
  has_first_letter(last, letter, "")
  reversed_join(letters_of(rest), [letter])
}
