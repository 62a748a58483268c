// Reads a grammar from text. Each line is "KEYWORD HEAD: BODY", and makes one addition to a
// Grammar.
import ../wordforms { Grammar }
import ./actions { looks_like_action, read_action }
import ./problems { Problem }

// Lines are numbered from 1.
pub data BadLine { line_number: Int, problem: Problem }

pub BadLine is Shown {
  fn text(self) -> Text { "line {@line_number}: {@problem}" }
}

// What the lines that follow belong to.
type Section = top | block(Text) | word(Text)

pub fn read_grammar(text: Str) -> Grammar fails BadLine {
  var grammar = Grammar(), section = Section.top
  for index, line in text.trim_prefix("\u{feff}").lines() {
    content = without_comment(line).trim()
    if content.is_empty() { continue }
    section = read_line(edit grammar, section, content) catch problem {
      fail BadLine { line_number: index + 1, problem }
    }
  }

  grammar
}

// A # inside a word, as in "C#", doesn't begin a comment.
fn without_comment(line: Str) -> Str {
  for at, byte in line.bytes {
    if byte == '#' and (at == 0 or line[at - 1].is_space()) { return line[..at] }
  }

  line
}

// Returns the section that the next line is in.
fn read_line(edit grammar: Grammar, section: Section, line: Str) -> Section fails Problem {
  (before_colon, body) = line.cut(':')
  (keyword, head) = first_word(before_colon)
  match keyword {
    "feature" => {
      values = body else fail :expected("feature NAME: VALUES")
      grammar.add_feature(head, names(values))
      :top
    }
    "letters" => {
      members = body else fail :expected("letters NAME: LETTERS")
      grammar.add_letters(head, names(members))
      section
    }
    "class" => {
      read_class(edit grammar, head, body)
      :top
    }
    "block" => {
      if head.is_empty() or body is not none { fail :expected("block NAME") }
      grammar.add_block(head)
      :block(head)
    }
    "rule" => {
      :block(block) = section else fail :expected("a block above this rule")
      written = body else fail :expected("rule CONDITIONS: ACTION")
      if has_second_reading(grammar, line, before_colon.size) {
        fail :expected("conditions without a colon in them")
      }

      grammar.add_rule(block, head, read_action(written.trim()))
      section
    }
    "word" => {
      classes = body else fail :expected("word NAME: CLASSES")
      if head.is_empty() { fail :expected("word NAME: CLASSES") }
      grammar.add_word(head, names(classes))
      :word(head)
    }
    "compound" => {
      spelling = body else fail :expected("compound NAME: BEFORE[BASE]AFTER")
      (before, base, after) = around_brackets(spelling.trim())

      // "compound 16:9 screen: 16:9 [screen]" would otherwise add a word "16".
      if before.has(':') and before_colon.trim_end() == before_colon {
        fail :expected("one colon before the [, or a space before the first colon")
      }

      grammar.add_compound(head, base, before, after)
      :word(head)
    }
    "stem" => {
      :word(word) = section else fail :expected("a word above this stem")
      stem = body else fail :expected("stem VALUES: SPELLING")
      grammar.add_stem(word, head, stem.trim())
      section
    }
    "form" => {
      :word(word) = section else fail :expected("a word above this form")
      form = body else fail :expected("form VALUES: SPELLING")
      grammar.add_form(word, head, form.trim())
      section
    }
    else => fail :expected("feature, letters, class, block, rule, word, compound, stem or form")
  }
}

fn read_class(edit grammar: Grammar, head: Str, body: Str?) fails Problem {
  (name, ancestry) = first_word(head)
  (link, parents) = first_word(ancestry)
  if not ancestry.is_empty() and (link != "is" or parents.is_empty()) {
    fail :expected("class NAME is PARENTS: CELLS")
  }

  var cells = List<Text>()
  if body is some(phrases) {
    for phrase in phrases.split(',') { cells.push(phrase) }
  }

  // A stray comma or colon would otherwise add a cell that has no features.
  if cells.size > 1 and cells.any(phrase => phrase.is_blank()) {
    fail :expected("cells on both sides of a comma")
  }

  if cells.any(phrase => phrase.is_blank()) and grammar.inflects(names(parents)) {
    fail :expected("cells after the colon, or no colon")
  }

  grammar.add_class(name, names(parents), cells)
}

// Whether a later colon could end a rule's conditions too. "rule pl *a:: *t" would otherwise give
// the prefix ": " to the words in "a".
fn has_second_reading(grammar: Grammar, line: Str, first_colon: Size) -> Bool {
  for at, byte in line.bytes {
    if byte != ':' or at <= first_colon { continue }
    (_, when) = first_word(line[..at])
    if grammar.can_read_conditions(when) and looks_like_action(line[at + 1..].trim()) {
      return true
    }
  }

  false
}

// Returns what's before the brackets, inside them and after them.
fn around_brackets(spelling: Str) -> (Str, Str, Str) fails Problem {
  if spelling.split('[').list() is [before, rest]
      and rest.split(']').list() is [inside, after]
      and not before.has(']') {
    return (before, inside, after)
  }

  fail :expected("one [ and one later ] in \"{spelling}\"")
}

const blank = ascii_set(" \t")

// Returns the first word and the rest, without the blanks around them.
fn first_word(text: Str) -> (Str, Str) {
  (first, rest) = text.trim().cut_in(blank)
  (first, (rest else "").trim())
}

fn names(text: Str) -> List<Text> { text.words().map(name => name.text()) }
