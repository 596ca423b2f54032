import ./doubts { sell }
import ./samples { ledger_of }

test "the manifest lists what's aboard, and what was left out in doubt" {
  all = ledger_of([
    "1 fit E N1/a", "2 fit P E/p", "3 fit Q E/p", "1 fit OTHER N2/a", "9 fit L N1/b",
  ])
  doubt = "R3 fits Q to p on E on 2026-01-03, but R2 has had P there since 2026-01-02"
  expect csv.rows(sell(all, 3).manifest(), ',').map(row => row.join("|")) == [
    "folder|part|fitted|report|doubt",
    "N1/a=E|E|2026-01-01|R1|",
    "N1/a=E/p=P|P|2026-01-02|R2|{doubt}",
    "|Q|||{doubt}",
  ]
}

test "the manifest shows no fitting for a frozen part that its reports have taken off" {
  all = ledger_of(["1 fit A N1/a", "2 fit A N2/a", "3 remove A N1/a"])
  expect csv.rows(sell(all, 3).manifest(), ',')[1][..4].join("|") == "N1/a=A|A||"
}

test "the manifest names the inspection that put a part in its place, and no date of fitting" {
  all = ledger_of([
    "1 fit A N1/a",
    "2 seen A N1/a",
    "I9.1 2 seen B N1/b",
    "I10.1 2 seen B N1/b",
    "3 seen B N1/b",
    "1 fit C N1/c",
    "2 fit D N1/c",
    "3 seen D N1/c",
  ])
  expect csv.rows(sell(all, 3).manifest(), ',')[1..].map(row => row.join("|"))
    == ["N1/a=A|A|2026-01-01|R1|", "N1/b=B|B||I10|", "N1/c=D|D|2026-01-02|R7|"]
}
