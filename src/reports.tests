const header = "report,revision,date,action,part,on_aircraft,on_part,position\n"

fn problem_in(text: Str) -> Text {
  _ = parse(text) catch e { return "{e.line}: {e.problem}" }
  "none"
}

test "a spreadsheet's file is read, whatever its case, spaces and other columns" {
  text = "\u{feff}Part, Report,revision,date,action,on_aircraft,on_part,position,remarks\r\n"
    + "esn-77, r1 ,1,2026-01-05,Fit,n101,,Engine-1,\"new, boxed\"\r\n"
    + "P-9,R2,3,2026-01-06,remove,,esn-77,pump,\r\n"
    + "P-9,R3,2,whenever,cancel,,,,\r\n"
    + ",,,,,,,,\r\n"
  expect format(parse(text))
    == header
      + "R1,1,2026-01-05,fit,ESN-77,N101,,engine-1\n"
      + "R2,3,2026-01-06,remove,P-9,,ESN-77,pump\n"
      + "R3,2,,cancel,,,,\n"
}

test "inspections are written as they're read" {
  rows = "I1,1,2026-03-01,seen,E2,N1,,left\nI2,1,2026-03-01,seen,P,,E2,pump\n"
    + "I3,1,2026-03-01,seen,E1,,,\nI4,1,2026-03-01,empty,,N1,,tail\n"
    + "I5,1,2026-03-01,empty,,,E2,fan\n"
  expect format(parse(header + each(rows, rows.upper_ascii(), rows.lower_ascii()))) == header + rows
}

test "a bad line is named" {
  (row, problem) = each(
    (",1,2026-01-05,fit,P,N1,,a", "report has to be 1 to 127"),
    ("R,0,2026-01-05,fit,P,N1,,a", "revision has to be"),
    ("R,99999999999999999999,2026-01-05,fit,P,N1,,a", "revision has to be"),
    ("R,1,2026-02-30,fit,P,N1,,a", "date has to be"),
    ("R,1,2026-01-05,swap,P,N1,,a", "action has to be"),
    ("R,1,2026-01-05,fit,../P,N1,,a", "part has to be"),
    ("R,1,2026-01-05,fit,P,..,,a", "on_aircraft has to be"),
    ("R,1,2026-01-05,fit,P,N1,E,a", "exactly one of"),
    ("R,1,2026-01-05,fit,P,,,a", "exactly one of"),
    ("R,1,2026-01-05,fit,P,N1,,a=b", "position has to be"),
    ("R,1,2026-01-05,fit", ""),
    ("R,1,2026-01-05,fit,P,,,", "exactly one of"),
    ("I,1,,seen,P,,,", "date has to be"),
    ("I,1,2026-01-05,seen,,N1,,a", "part has to be"),
    ("I,1,2026-01-05,seen,,,,", "part has to be"),
    ("I,1,2026-01-05,seen,P,N1,,", "position has to be"),
    ("I,1,2026-01-05,seen,P,,E,", "position has to be"),
    ("I,1,2026-01-05,seen,P,,,a", "exactly one of"),
    ("I,1,2026-01-05,seen,P,N1,E,a", "exactly one of"),
    ("I,1,,empty,,N1,,a", "date has to be"),
    ("I,1,2026-01-05,empty,P,N1,,a", "part has to be left blank"),
    ("I,1,2026-01-05,empty,,,,", "exactly one of"),
    ("I,1,2026-01-05,empty,,N1,E,a", "exactly one of"),
    ("I,1,2026-01-05,empty,,N1,,", "position has to be"),
  )
  expect problem_in("{header}R0,1,,cancel,,,,\n{row}\n").starts_with("3: {problem}")
}

expect problem_in("") == "1: there's no report column"
expect problem_in("report,revision\n") == "1: there's no date column"

test "whatever is read from a damaged file is written so that it reads back" (
  at: u16,
  new_byte: u8?,
) {
  var input = copy "{header}R1,1,2026-01-05,fit,\"E,\"\"7\",N1,,a\nR1,2,,cancel,,,,\n".bytes
  index = Int(at) % input.size
  if new_byte is some(byte) { input[index] = byte } else { input.truncate(index) }
  reports = parse(input.utf8_lossy()) catch _ { return }
  expect parse(format(reports)) == reports
}
