// scenario.tests checks the arithmetic on drawn times. These are the ways to write one.
test parse {
  "0"                     => 0s
  "-0"                    => 0s
  "-0.0s"                 => 0s
  "+1s"                   => 1s
  "1.s"                   => 1s
  ".5s"                   => 500ms
  "1000000ns"             => 1ms
  "1000µs"                => 1ms
  "1.500000000s"          => 1.5s
  "1.1h"                  => 66m
  "0.0000003125d"         => 27ms
  "1day2hours3min"        => 1563m
  "P1W1DT1H1M1.5S"        => 694_861.5s
  "P1DT"                  => 24h
  "PT0.0000001S"          => none
  "0.016666666666666667m" => none
  "-1ms"                  => none
  "-99999999999999999y"   => none
  "00"                    => none
  "1s1h"                  => none
  "1.5.5s"                => none
  "P1M"                   => none
}

test "a number may have any length" {
  zeros = "0".repeat(10_000)
  expect parse("{zeros}1.5{zeros}s") == 1.5s
  expect parse("1.{zeros}1s") is none
  expect parse("1{zeros}1ns") is none
  expect parse("1{zeros}ns") is some(span) and span > 24h * 365 * 30_000
}

test "a short word is a time just if the library says so, and means the same" {
  pieces = ["", "0", "20", ".", "-", "+", "P", "T", "D", "M", "m", "s", "é"]
  start = each(pieces) + each(pieces)
  for third in pieces {
    for fourth in pieces {
      for fifth in pieces {
        word = "{start}{third}{fourth}{fifth}"
        is_allowed =
          time.parse_duration(word) is some(span) and span >= 0s and span.micros() % 1000 == 0
        expect parse(word) == if is_allowed { time.parse_duration(word) } else { none }
      }
    }
  }
}
