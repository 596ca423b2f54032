import ./replay
import ./samples { holder, ledger_of }

const lines: List<Text> = [
  "1 fit E N1/left", "1 fit P E/pump", "1 fit S SPARE/seal", "1 fit TYPO N1/apu", "R4.2 cancel",
]

fn owner(path: Str) -> Text {
  survey = Survey.of(["aircraft/N1", path], Roster.of(ledger_of(lines)))
  survey.owners.get(path)?.label() else "nobody"
}

test "a folder is inside its holder's" {
  fleet = replay.run(ledger_of(lines), none).assembly
  expect path_of(fleet, holder("N1")) == "aircraft/N1"
  expect path_of(fleet, holder("P")) == "aircraft/N1/left=E/pump=P"
  expect path_of(fleet, holder("S")) == "loose/part=SPARE/seal=S"
}

test "a known part's folder is found wherever it is" {
  expect owner(each("aircraft/N1/left=E", "aircraft/N1/scans/Old=e", "x=E", "loose/e")) == "E"
  expect owner("aircraft/N1/apu=TYPO") == "TYPO"
}

test "an unknown part is found only where parts belong" {
  expect owner(each("aircraft/N1/left=X", "loose/part=X")) == "X"
  expect owner(each("aircraft/N1/year=2024", "aircraft/N1/scans/left=X", "loose/X")) == "nobody"
  expect owner(each("aircraft/N1/E", "aircraft/N1/left=", "aircraft/N9")) == "nobody"
}

test "a withdrawn serial number alone doesn't make a folder a part's" {
  expect owner("aircraft/N1/scans/year=TYPO") == "nobody"
}

test "a new part's folder is taken from loose, or from any position that reports use" {
  roster = Roster.of(ledger_of(lines), Set())
  path = each("loose/p", "loose/old=P", "loose/E9/Pump=P", "aircraft/N9/left=E9/seal=P")
  expect Survey.of([path], roster).owners.get(path) == holder("P")

  other = each("aircraft/N1/year=P", "aircraft/N1/part=P", "loose/E9/year=P")
  expect Survey.of([other], roster) fails :like_new_part("P", _)
}

test "two folders for one part or aircraft are refused" {
  roster = Roster.of(ledger_of(lines))
  expect Survey.of(["aircraft/N1/left=E", "loose/part=E"], roster) fails :two_folders(
    :part("E"),
    "aircraft/N1/left=E",
    "loose/part=E",
  )

  expect Survey.of(["aircraft/N1", "aircraft/n1"], roster) fails :two_folders(_, _, _)
}
