// Why a definition or a request was refused.

pub type Problem =
  | bad_name(Text)
  | bad_set_name(Text)
  | already_defined(Text)
  | unknown(Kind, Text)
  | bad_alternatives(Text)
  | repeated(Text)
  | no_values(Text)
  | no_letters(Text)
  | bad_letter(Text)
  | no_cells(Text)
  | no_such_cell(Text, Text)
  | cannot_remove(Text)
  | cannot_keep(Text)
  | bad_last_letter(Text, Text)
  | base_is_compound(Text)
  | stem_for_compound(Text)
  | expected(Text)

pub type Kind = feature | value | class | set | condition | block | word

pub Problem is Shown {
  fn text(self) -> Text {
    match self {
      :bad_name(name) =>
        "\"{name}\" isn't a name: use one word, with no leading - and none of |*:,#"
      :bad_set_name(name) => "\"{name}\" can't name a set: use none of <>="
      :already_defined(name) => "\"{name}\" is already defined"
      :unknown(kind, name) => "unknown {kind.name} \"{name}\""
      :bad_alternatives(term) => "\"{term}\" should be values of one feature, or endings as in *s|*x, or beginnings as in a*|e*"
      :repeated(term) => "\"{term}\" is about the same thing as an earlier term"
      :no_values(feature) => "the feature \"{feature}\" has no values"
      :no_letters(set) => "the set \"{set}\" has no letters"
      :bad_letter(member) => "\"{member}\" isn't a letter: use one Unicode code point"
      :no_cells(word) => "no class of \"{word}\" says which cells it has"
      :no_such_cell(word, features) => "\"{word}\" has no cell ({features})"
      :cannot_remove(rule) => "[{rule}] asks for words that lack what it removes"
      :cannot_keep(change) =>
        "each set that \"{change}\" adds has to be left of an arrow exactly once"
      :bad_last_letter(set, spelling) => "\"{spelling}\" isn't sure to end in a letter of {set}"
      :base_is_compound(base) => "\"{base}\" is a compound, so it can't be the base of another"
      :stem_for_compound(word) => "\"{word}\" is a compound, so it has only its base's stems"
      :expected(what) => "expected {what}"
    }
  }
}
