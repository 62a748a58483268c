import system { FakeLog, FakeStdout }

test "the nouns decline as they do in a school grammar" {
  forms = each(
    "rosa rosa rosam rosae rosae rosā rosae rosae rosās rosārum rosīs rosīs",
    "dea dea deam deae deae deā deae deae deās deārum deābus deābus",
    "dominus domine dominum dominī dominō dominō dominī dominī dominōs dominōrum dominīs dominīs",
    "fīlius fīlī fīlium fīliī fīliō fīliō fīliī fīliī fīliōs fīliōrum fīliīs fīliīs",
    "bellum bellum bellum bellī bellō bellō bella bella bella bellōrum bellīs bellīs",
    "rēx rēx rēgem rēgis rēgī rēge rēgēs rēgēs rēgēs rēgum rēgibus rēgibus",
  )

  (word, _) = forms.cut(' ')
  expect wordforms.parse(latin).paradigm(word).rows.map(row => row.outcome.text()).join(" ")
    == forms
}

test "the demo meets a tie, and settles it" {
  var stdout = FakeStdout.new()
  code = with Console = edit stdout, Log = FakeLog.new() { main() }
  expect code == 0
  printed = stdout.out.utf8_lossy()
  expect printed.contains("between [neuter pl acc: *a] and [third pl nom|acc: *ēs]\n")
  expect printed.ends_with("gives nōmina\n")
}
