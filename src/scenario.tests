import big { Nat }

const every_command = """
  arrive
  finish
  refuse
  leave
  jam hook
  free hook
  wind hook off
  lose next jammed
  replay jammed(3)
  crash door
  crash restraint before output
  restart dispatch
  replay released(12)
  loss 30%
  repeats 100%
  delay 50ms to 2.5s
  lose next closed
  disconnect door
  reconnect door
  recover
  wait 90s
  expect lamp on
  expect hook off within 5s
  expect signal go
  expect signal stop within 0s
  expect restraint down
  expect door up
  """

test "every command prints as it's written" {
  expect parse(every_command).map(line => "{line.command}").join("\n") == every_command
}

test "comments, blank lines and spacing are skipped, and lines keep their numbers" {
  expect parse("") == []
  expect parse("# A visit\r\n\r\n  arrive  # the first\r\n\tdelay   1s") == [
    Line { number: 3, command: :arrive },
    Line { number: 4, command: :inject(:delay(Delay { shortest: 1s, longest: 1s })) },
  ]
}

table Ending | characters: Str {
  lf         | "\n"
  cr_lf      | "\r\n"
  cr         | "\r"
}

data Layout { has_command: Bool, has_comment: Bool, ending: Ending }

test "no command is lost or misnumbered, however the lines end" (layouts: [Layout]) {
  commands = every_command.lines()
  var text = "", expected = List<(Int, Text)>()
  for index, layout in layouts {
    command = if layout.has_command { commands[index % commands.size] } else { "" }
    comment = if layout.has_comment { "# leave" } else { "" }
    text.add("{command} {comment}{layout.ending.characters}")
    if layout.has_command { expected.push((index + 1, command)) }
  }

  expect parse(text).map(line => (line.number, "{line.command}")) == expected
}

fn problem_in(line: Str) -> Problem? {
  _ = parse(line) catch bad { return bad.problem }
  none
}

test problem_in {
  "depart"                              => :command
  "arrive now"                          => :command
  "jam door"                            => :command
  "free"                                => :command
  "wind hook"                           => :command
  "wind hook on"                        => :command
  "crash gate"                          => :node
  "crash door before lunch"             => :crash_point
  "lose next open"                      => :kind
  "replay closed"                       => :message_form
  "replay closed(-1)"                   => :message_form
  "replay closed(99999999999999999999)" => :message_form
  "loss 101%"                           => :percent
  "loss 30"                             => :percent
  "wait 5"                              => :duration
  "wait -1s"                            => :duration
  "wait 1500us"                         => :duration
  "delay 2s to 1s"                      => :delay_order
  "expect lamp go"                      => :condition
  "expect signal on"                    => :condition
  "wait 1y"                             => none
  "wait 1y1ms"                          => :too_long
  "wait 99999999999999999999999y"       => :too_long
  "wait 2y1ns"                          => :duration
  "delay 1d"                            => none
  "delay 1d1ms"                         => :delay_too_long
  "delay 0s to 1d1ms"                   => :delay_too_long
  "delay 2d to 1s"                      => :delay_too_long
  "delay 1001y"                         => :delay_too_long
  "delay 99999999999999999999999y"      => :delay_too_long
}

const comment_refusal = "only LF or CR can end a comment"

// Unicode's mandatory line breaks, apart from LF and CR.
const other_breaks: List<u32> = [0x0B, 0x0C, 0x85, 0x2028, 0x2029]

test "a comment may hold any character but a line break, which ends it or is refused" {
  for code in u32(0)..=0x10FFFF {
    character = Char.of(code) else continue
    text = "#{character}leave"
    if other_breaks.has(code) {
      expect problem_in(text)?.message == comment_refusal
    } else {
      expect parse(text).size == if character is '\n' | '\r' { 1 } else { 0 }
    }
  }
}

test "a line break in a comment comes before that line's other problems, but not an earlier line's" {
  character = Char.of(each(other_breaks)) else panic("each is a character")
  code = each("", "arrive ", "depart ", "wait 2y ")
  line = "{code}#{each("", " a # b ")}{character}{each("", "leave")}"
  expect problem_in("{line}\ncrash gate")?.message == comment_refusal
  expect problem_in(line)?.message == comment_refusal
  expect problem_in("crash gate\n{line}") == :node
}

test "the waits together can't outrun the clock" {
  year = "wait 200d\ndelay 1d\nexpect hook on within 165d"
  expect parse(year).size == 3
  expect parse("{year}\n{each("wait", "expect hook on within")} 1ms") fails BadLine {
    number: 4,
    problem: :too_long,
  }
}

table Unit | nanos: u64 {
  y        | 31_536_000_000_000_000
  w        | 604_800_000_000_000
  d        | 86_400_000_000_000
  h        | 3_600_000_000_000
  m        | 60_000_000_000
  s        | 1_000_000_000
  ms       | 1_000_000
  us       | 1000
  ns       | 1
}

type Shift = Int where 0 <= it <= 30

// So many of a unit: `digits`, followed by `zeros` zeros, with the last `places` after the point.
data Amount { unit: Unit, digits: u16, zeros: Shift, places: Shift }

fn Amount.text(self) -> Text {
  all = "{@digits}{"0".repeat(@zeros)}".pad_start(@places, '0')
  point = all.size - @places
  "{all[..point]}{if @places > 0 { "." } else { "" }}{all[point..]}{@unit}"
}

fn ten_to(power: Size) -> Nat { Nat.from_u64(10).pow(power) }

// Works in numbers of any size. Returns none unless the total is a whole number of milliseconds.
fn exact_ms(amounts: [Amount]) -> Nat? {
  var total = Nat.zero()
  for amount in amounts {
    scaled = Nat.from_u64(amount.digits).mul(ten_to(30 + amount.zeros - amount.places))
    total = total.add(scaled.mul(Nat.from_u64(amount.unit.nanos)))
  }

  division = total.div_rem(ten_to(36)) else panic("that isn't zero")
  if division.remainder.is_zero() { division.quotient } else { none }
}

test "a time is read exactly as it's written, or else refused" (first: Amount, more: [Amount]) {
  drawn = [first] + more
  amounts = Unit.all.filter_map(unit => drawn.first_where(amount => amount.unit == unit))
  part = amounts[each(0..amounts.size)..].first_items(each(1, 2, 9))
  line = "wait {part.map(amount => amount.text()).join("")}"
  match exact_ms(part).map(ms => ms.to_u64()) {
    none => expect problem_in(line) == :duration
    some(some(ms)) if ms <= 31_536_000_000 =>
      expect parse(line) == [Line { number: 1, command: :wait(Duration.from_ms(Int(ms))) }]
    else => expect problem_in(line) == :too_long
  }
}

type Sliver = Int where 1 <= it <= 999_999_999

test "fractions of a millisecond may add up to a whole one" (ms: u16, picos: Sliver) {
  rest = 1_000_000_000 - picos
  line = "wait {ms}.{picos.zero_pad(9)}ms{rest / 1000}.{(rest % 1000).zero_pad(3)}ns"
  expect parse(line) == [Line { number: 1, command: :wait(Duration.from_ms(Int(ms) + 1)) }]
}
