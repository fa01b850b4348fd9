test read_strict_degrees {
  "20"                   => 20.0
  "+0.5"                 => 0.5
  "-0.4"                 => -0.4
  "-999.9"               => -999.9
  "9999.9"               => 9999.9
  "-1000"                => none
  "10000.0"              => none
  "20.15"                => none
  "20.10"                => 20.1
  "-0.500"               => -0.5
  "9999.90"              => 9999.9
  "20.101"               => none
  "20.05"                => none
  "1.50e1"               => none
  "1e2"                  => none
  "1E2"                  => none
  "2 0"                  => none
  "nan"                  => none
  "-"                    => none
  "."                    => none
  ""                     => none
  "99999999999999999999" => none
}

test "every temperature in the range reads back" {
  for units in -9999..=99999 {
    expect read_strict_degrees("{Temperature.units(units)}") == Temperature.units(units)
  }
}

test "any number of zeros may follow the tenths, but no other digit" {
  zeros = "0".repeat(each(1, 18, 40, 5000))
  expect read_strict_degrees("116.5{zeros}") == 116.5
  expect read_strict_degrees("116.5{zeros}1") is none
}

test read_degrees {
  "1.16e2" => 116.0
  "-1000"  => -1000.0
  "20.15"  => none
}

test "only the freer spelling of a range may have plus signs" {
  range = RoundRange { first: 2, last: 3 }
  signed = each("+2-3", "2-+3")
  expect read_range("2-3", read_strict_rounds) == range
  expect read_range(signed, read_rounds) == range
  expect read_range(signed, read_strict_rounds) is none
}

// All three files are split by `filled_lines`.
test "every short text has the lines and numbers that it has with line feeds alone" {
  pieces: [Str; 5] = ["\n", "\r", "x", "#", " "]
  for choice in 0..5.pow(6) {
    text = List.filled_by(6, at => pieces[choice / 5.pow(at) % 5]).join("")
    plain = text.replace("\r\n", "\n").replace("\r", "\n")
    expect (text, filled_lines(text)) == (text, filled_lines(plain))
  }
}
