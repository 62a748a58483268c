// Reads a grammar from text. Each line is "KEYWORD HEAD: BODY", and makes one addition to a
// Grammar.
import ../wordforms { Grammar }
import ./actions { looks_like_action, read_action }
import ./problems { Problem }

// Lines are numbered from 1.
pub data BadLine { line_number: Int, problem: Problem }

pub BadLine is Shown {
  fn text(self) -> Text { "line {@line_number}: {@problem}" }
}

// `head` has no blanks around it. `body` is all that follows the first colon, if there is one.
type Line { text: Str, keyword: Str, head: Str, body: Str? }

// What the lines that follow belong to.
type Section = top | block(Text) | word(Text)

type Reader { grammar: Grammar, section: Section }

pub fn read_grammar(text: Str) -> Grammar fails BadLine {
  var reader = Reader { grammar: Grammar(), section: :top }
  for index, line in text.trim_prefix("\u{feff}").lines() {
    content = without_comment(line).trim()
    if content.is_empty() { continue }
    reader.read_line(Line(content)) catch problem {
      fail BadLine { line_number: index + 1, problem }
    }
  }

  reader.grammar
}

// A # inside a word, as in "C#", doesn't begin a comment.
fn without_comment(line: Str) -> Str {
  for at, byte in line.bytes {
    if byte == '#' and (at == 0 or line[at - 1].is_space()) { return line[..at] }
  }

  line
}

fn Line.new(text: Str) -> Line {
  (before_colon, body) = text.cut(':')
  (keyword, head) = first_word(before_colon)
  Line { text, keyword, head, body }
}

fn Reader.read_line(edit self, line: Line) fails Problem {
  match line.keyword {
    "feature" => @read_feature(line)
    "letters" => @read_letters(line)
    "class" => @read_class(line)
    "block" => @read_block(line)
    "rule" => @read_rule(line)
    "word" => @read_word(line)
    "compound" => @read_compound(line)
    "stem" => @read_stem(line)
    "form" => @read_form(line)
    else => fail :expected("feature, letters, class, block, rule, word, compound, stem or form")
  }
}

fn Reader.read_feature(edit self, line: Line) fails Problem {
  values = line.body else fail :expected("feature NAME: VALUES")
  @grammar.add_feature(line.head, names(values))
  @section = :top
}

// The section goes on, so that a set can stand beside the rules that use it.
fn Reader.read_letters(edit self, line: Line) fails Problem {
  members = line.body else fail :expected("letters NAME: LETTERS")
  @grammar.add_letters(line.head, names(members))
}

fn Reader.read_class(edit self, line: Line) fails Problem {
  (name, ancestry) = first_word(line.head)
  (link, parents) = first_word(ancestry)
  if not ancestry.is_empty() and (link != "is" or parents.is_empty()) {
    fail :expected("class NAME is PARENTS: CELLS")
  }

  var cells = List<Text>()
  if line.body is some(phrases) {
    for phrase in phrases.split(',') { cells.push(phrase) }
  }

  // A stray comma or colon would otherwise add a cell that has no features.
  if cells.size > 1 and cells.any(phrase => phrase.is_blank()) {
    fail :expected("cells on both sides of a comma")
  }

  if cells.any(phrase => phrase.is_blank()) and @grammar.inflects(names(parents)) {
    fail :expected("cells after the colon, or no colon")
  }

  @grammar.add_class(name, names(parents), cells)
  @section = :top
}

fn Reader.read_block(edit self, line: Line) fails Problem {
  if line.head.is_empty() or line.body is not none { fail :expected("block NAME") }
  @grammar.add_block(line.head)
  @section = :block(line.head)
}

fn Reader.read_rule(edit self, line: Line) fails Problem {
  :block(block) = @section else fail :expected("a block above this rule")
  action = line.body else fail :expected("rule CONDITIONS: ACTION")
  if line.has_second_reading(@grammar) { fail :expected("conditions without a colon in them") }
  @grammar.add_rule(block, line.head, read_action(action.trim()))
}

// Whether a later colon could end a rule's conditions too. "rule pl *a:: *t" would otherwise give
// the prefix ": " to the words in "a". That reading counts even if its action is mistyped.
fn Line.has_second_reading(self, grammar: Grammar) -> Bool {
  body = @body else return false
  for at in @text.size - body.size..@text.size {
    if @text[at] != ':' { continue }
    (_, when) = first_word(@text[..at])
    if grammar.can_read_conditions(when) and looks_like_action(@text[at + 1..].trim()) {
      return true
    }
  }

  false
}

fn Reader.read_word(edit self, line: Line) fails Problem {
  classes = line.body else fail :expected("word NAME: CLASSES")
  if line.head.is_empty() { fail :expected("word NAME: CLASSES") }
  @grammar.add_word(line.head, names(classes))
  @section = :word(line.head)
}

fn Reader.read_compound(edit self, line: Line) fails Problem {
  spelling = line.body else fail :expected("compound NAME: BEFORE[BASE]AFTER")
  (before, base, after) = around_brackets(spelling.trim())

  // "compound 16:9 screen: 16:9 [screen]" would otherwise add a word "16".
  if before.has(':') and not line.has_blank_before_first_colon() {
    fail :expected("one colon before the [, or a space before the first colon")
  }

  @grammar.add_compound(line.head, base, before, after)
  @section = :word(line.head)
}

// That's how a writer says that the first of several colons is the one that ends the head.
fn Line.has_blank_before_first_colon(self) -> Bool {
  @text.find(':') is some(at) and at > 0 and @text[at - 1].is_space()
}

// Returns what's before the brackets, inside them and after them.
fn around_brackets(spelling: Str) -> (Str, Str, Str) fails Problem {
  if spelling.split('[').list() is [before, rest]
      and rest.split(']').list() is [inside, after]
      and not before.has(']') {
    return (before, inside, after)
  }

  fail :expected("one [ and one later ] in \"{spelling}\"")
}

fn Reader.read_stem(edit self, line: Line) fails Problem {
  :word(word) = @section else fail :expected("a word above this stem")
  stem = line.body else fail :expected("stem VALUES: SPELLING")
  @grammar.add_stem(word, line.head, stem.trim())
}

fn Reader.read_form(edit self, line: Line) fails Problem {
  :word(word) = @section else fail :expected("a word above this form")
  form = line.body else fail :expected("form VALUES: SPELLING")
  @grammar.add_form(word, line.head, form.trim())
}

const blank = ascii_set(" \t")

// Returns the first word and the rest, without the blanks around them.
fn first_word(text: Str) -> (Str, Str) {
  (first, rest) = text.trim().cut_in(blank)
  (first, (rest else "").trim())
}

fn names(text: Str) -> List<Text> { text.words().map(name => name.text()) }
