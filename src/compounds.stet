// What a compound adds to the word that it's built on.

// `base` is that word's name. The two parts are literal.
pub data Compound { before: Text, base: Text, after: Text }

// Puts the two parts around a finished form of the base.
pub fn Compound.around(self, form: Str) -> Text {
  claim result.bytes == @before.bytes + form.bytes + @after.bytes

  "{@before}{form}{@after}"
}

pub Compound is Shown {
  fn text(self) -> Text { "{@before}[{@base}]{@after}" }
}
