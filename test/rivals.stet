// Times large rules that compete for the words of a real word list, loading included.
import tasks
import wordforms { Grammar }

type Failure = stopped(Text, tasks.StopReport) | wrong_answer(Text)

fn main() {
  in_time("50,000 nouns between two large sets", 5s, two_large_sets)
}

// The limit is on CPU time, so a busy machine doesn't fail the test, and slow code fails it soon.
fn in_time<E: Copy>(name: Str, limit: Duration, is_right: concurrent fn() -> Bool fails E) {
  start = Clock.monotonic()
  limits = tasks.Limits { cpu: :total(limit) }
  was_right = tasks.isolated(limits, f: is_right) catch tasks.StopReport(report) {
    fail Failure.stopped(name, report)
  }

  if not was_right { fail Failure.wrong_answer(name) }
  Console.print("{name}: {Clock.monotonic() - start}")
}

const syllable_count = 11_172

fn syllable(at: Int) -> Text { "{Char.of(u32(0xac00 + at)) else panic("a syllable")}" }

// Every 28th Korean syllable ends in a vowel, and the 8th after each of those ends in ㄹ.
fn syllables(is_wanted: fn(Int) -> Bool) -> List<Text> {
  List.filled_by(syllable_count, at => at).filter(is_wanted).map(at => syllable(at))
}

fn korean_sets() -> Text {
  "letters Any: {syllables(_ => true).join(" ")}\n"
    + "letters Closed: {syllables(at => at % 28 != 0).join(" ")}\n"
}

fn korean_nouns() -> List<Text> {
  List.filled_by(50_000, n => "{syllable(n / 10_000)}{syllable(n % 10_000)}")
}

fn with_nouns(text: Str, nouns: [Text]) -> Grammar {
  wordforms.parse("{text}\n{nouns.map(noun => "word {noun}: noun\n").join("")}")
}

fn two_large_sets() -> Bool {
  var text = "{korean_sets()}feature case: top nom acc com\nclass noun: case\nblock b\n"
  for (case, open, closed) in [
    ("top", "는", "은"),
    ("nom", "가", "이"),
    ("acc", "를", "을"),
    ("com", "와", "과"),
  ] {
    text.add("rule {case} *<Any>: *{open}\nrule {case} *<Closed>: *{closed}\n")
  }

  grammar = with_nouns(text, korean_nouns())
  grammar.unresolved().is_empty()
    and grammar.form("가가", "top") == "가가는"
    and grammar.form("가각", "top") == "가각은"
}
