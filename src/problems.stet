// Why a definition or a request was refused.

pub type Problem =
  | bad_name(Text)
  | already_defined(Text)
  | unknown(Kind, Text)
  | bad_alternatives(Text)
  | repeated(Text)

pub type Kind = feature | value | class | condition

pub Problem is Shown {
  fn text(self) -> Text {
    match self {
      :bad_name(name) =>
        "\"{name}\" isn't a name: use one word, with no leading - and none of |*:,#"
      :already_defined(name) => "\"{name}\" is already defined"
      :unknown(kind, name) => "unknown {kind.name} \"{name}\""
      :bad_alternatives(term) => "\"{term}\" should be values of one feature, or endings as in *s|*x, or beginnings as in a*|e*"
      :repeated(term) => "\"{term}\" is about the same thing as an earlier term"
    }
  }
}
