const every_command = """
  arrive
  finish
  leave
  crash door
  crash restraint before output
  restart dispatch
  replay released(12)
  loss 30%
  repeats 100%
  delay 50ms to 2.5s
  lose next closed
  disconnect door
  reconnect door
  recover
  wait 90s
  expect lamp on
  expect hook off within 5s
  expect signal go
  expect signal stop within 0s
  expect restraint down
  expect door up
  """

test "every command prints as it's written" {
  expect parse(every_command).map(line => "{line.command}").join("\n") == every_command
}

test "comments, blank lines and spacing are skipped, and lines keep their numbers" {
  expect parse("") == []
  expect parse("# A visit\r\n\r\n  arrive  # the first\r\n\tdelay   1s") == [
    Line { number: 3, command: :arrive },
    Line { number: 4, command: :inject(:delay(Delay { shortest: 1s, longest: 1s })) },
  ]
}

table Ending | characters: Str {
  lf         | "\n"
  cr_lf      | "\r\n"
  cr         | "\r"
}

data Layout { has_command: Bool, has_comment: Bool, ending: Ending }

test "no command is lost or misnumbered, however the lines end" (layouts: [Layout]) {
  commands = every_command.lines()
  var text = "", expected = List<(Int, Text)>()
  for index, layout in layouts {
    command = if layout.has_command { commands[index % commands.size] } else { "" }
    comment = if layout.has_comment { "# leave" } else { "" }
    text.add("{command} {comment}{layout.ending.characters}")
    if layout.has_command { expected.push((index + 1, command)) }
  }

  expect parse(text).map(line => (line.number, "{line.command}")) == expected
}

fn problem_in(line: Str) -> Problem? {
  _ = parse(line) catch bad { return bad.problem }
  none
}

test problem_in {
  "depart"                              => :command
  "arrive now"                          => :command
  "crash gate"                          => :node
  "crash door before lunch"             => :crash_point
  "lose next open"                      => :kind
  "replay closed"                       => :message_form
  "replay closed(-1)"                   => :message_form
  "replay closed(99999999999999999999)" => :message_form
  "loss 101%"                           => :percent
  "loss 30"                             => :percent
  "wait 5"                              => :duration
  "wait -1s"                            => :duration
  "wait 1500us"                         => :duration
  "delay 2s to 1s"                      => :delay_order
  "expect lamp go"                      => :condition
  "expect signal on"                    => :condition
  "delay 1001y"                         => :too_long
  "wait 1000y"                          => none
}

test "the waits together can't outrun the clock" {
  expect parse("wait 600y\nexpect hook on within 600y") fails BadLine {
    number: 2,
    problem: :too_long,
  }
}
