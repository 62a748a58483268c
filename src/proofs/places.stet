// Relates a text's letters to its bytes.
part of places

pub proof fn letters_join(whole: Str, first: Str, second: Str) {
  require whole == first + second
  claim letters_of(whole) == letters_of(first) + letters_of(second)
}

proof fn letters_are_code_points(text: Str) {
  claim letters_of(text).map(letter => Int(u32(letter))) == utf8_chars(text)
}

proof fn has_last_letter(whole: Str, rest: Str, letter: Char) {
  require rest.size < whole.size, rest == whole.bytes[..rest.size]
  require utf8_whole(whole, rest.size), Int(letter) == utf8_point(whole, rest.size)
  require rest.size + utf8_width(whole[rest.size]) == whole.size
  claim letters_of(whole) == letters_of(rest) + [letter]

  last = whole[rest.size..]
  letters_join(whole, rest, last)
}

pub proof fn same_letters_are_the_same_text(a: Str, b: Str) {
  require letters_of(a) == letters_of(b)
  claim a == b

  letters_are_code_points(a)
  letters_are_code_points(b)
  utf8_back(a, b)
}

// The number of bytes in the text's first letters.
spec fn size_of_first(count: Int, text: Str) -> Int {
  require 0 <= count <= letters_of(text).size
  decreases count
  claim text.is_boundary(result) and letters_of(text[..result]).size == count

  if count == 0 { return 0 }
  start = size_of_first(count - 1, text)
  rest = text[start..]
  letters_join(text, text[..start], rest)
  utf8_rest(rest)
  end = start + utf8_width(rest[0])
  prove text.is_boundary(end)
  letters_join(text[..end], text[..start], text[start..end])
  letters_are_code_points(text[start..end])
  end
}

proof fn ends_with_letters(long: Str, short: Str) {
  claim long.ends_with(short)
    == letters_of(short).reversed().is_prefix_of(letters_of(long).reversed())

  if long.ends_with(short) {
    at = long.size - short.size
    letters_join(long, long[..at], short)
  } else if letters_of(short).reversed().is_prefix_of(letters_of(long).reversed()) {
    at = size_of_first(letters_of(long).size - letters_of(short).size, long)
    letters_join(long, long[..at], long[at..])
    same_letters_are_the_same_text(long[at..], short)
  }
}
