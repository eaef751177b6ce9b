// Reads a scenario: one command on each line, with comments after #.
import ./commands { Command, Condition, Span }
import ./dispatch { Signal }
import ./network { Delay, Percent }
import ./protocol { Kind, Message, Node, Visit }
import ./site { CrashPoint }
import ./spans

// Every simulated second is played, and every message is kept until it arrives. So these limit how
// long a run takes, and how much memory.
const clock_range = 24h * 365
const longest_delay = 24h

// Some editors show these as a new line, so the rest of a comment would look like a command.
const lookalike_breaks: List<Char> = ['\u{b}', '\u{c}', '\u{85}', '\u{2028}', '\u{2029}']

pub data Line { number: Int, command: Command }

pub table Problem | message: Str {
  command         | "this isn't a command, or it has the wrong words after it"
  node            | "expected door, restraint or dispatch"
  crash_point     | "expected before save, before output or before send"
  kind            | "expected docked, hooked, jammed, closed or released"
  message_form    | "expected a message and its visit, such as closed(1)"
  percent         | "expected a percentage from 0% to 100%"
  duration        | "expected a time in whole milliseconds, such as 250ms, 1.5s or 2h"
  delay_order     | "the shorter delay has to come first"
  condition       | "expected lamp or hook (on, off), signal (enter, stop, go, dark) or a controller (up, down)"
  too_long        | "the simulated clock only runs for one year"
  delay_too_long  | "a delay can't be longer than one day"
  comment_break   | "only LF or CR can end a comment"
}

pub data BadLine { number: Int, problem: Problem }

pub fn parse(text: Str) -> List<Line> {
  // No scenario can run for more than 365 days, or delay a message by more than one.
  claim if succeeds {
    result.sum(line => most_micros(line.command)) <= 365 * 86_400_000_000
  }

  claim if succeeds {
    every line in result {
      if line.command is :inject(:delay(delay)) { delay.longest <= 24h } else { true }
    }
  }

  var lines = List<Line>(), total_time = 0s
  for index, line in with_lf_endings(text).lines() {
    invariant lines.sum(earlier => most_micros(earlier.command)) == total_time.micros()

    number = index + 1
    parsed = parse_line(line) catch problem { fail BadLine { number, problem } }
    command = parsed else continue
    total_time += time_needed(command)
    if total_time > clock_range { fail BadLine { number, problem: :too_long } }
    lines.push(Line { number, command })
  }

  lines
}

// How far a command may move the clock. The claim checks `time_needed` by this, so they stay apart.
spec fn most_micros(command: Command) -> Int {
  if command is :wait(span) | :check(_, some(span)) { span.micros() } else { 0 }
}

fn time_needed(command: Command) -> Span {
  if command is :wait(span) | :check(_, some(span)) { span } else { 0s }
}

// `lines` doesn't split at a CR alone, so a comment would swallow the commands after it.
fn with_lf_endings(text: Str) -> Text { text.replace("\r\n", "\n").replace("\r", "\n") }

// Returns none for a line that's blank, or has only a comment.
fn parse_line(line: Str) -> Command? {
  code = without_comment(line)
  if code.is_blank() { none } else { parse_command(code.words().list()) }
}

fn without_comment(line: Str) -> Str {
  (code, comment) = line.cut('#')
  if comment is some(remark) and remark.chars.any(c => lookalike_breaks.has(c)) {
    fail Problem.comment_break
  }

  code
}

fn parse_command(words: [Str]) -> Command {
  match words {
    ["arrive"] => :arrive
    ["finish"] => :finish
    ["refuse"] => :refuse
    ["leave"] => :leave
    ["jam", "hook"] => :jam
    ["free", "hook"] => :free
    ["wind", "hook", "off"] => :wind
    ["crash", node] => :crash(parse_node(node), none)
    ["crash", node, "before", point] => :crash(parse_node(node), parse_crash_point(point))
    ["restart", node] => :restart(parse_node(node))
    ["replay", message] => :replay(parse_message(message))
    ["loss", percent] => :inject(:loss(parse_percent(percent)))
    ["repeats", percent] => :inject(:repeats(parse_percent(percent)))
    ["delay", span] => :inject(:delay(parse_delay(span, span)))
    ["delay", shortest, "to", longest] => :inject(:delay(parse_delay(shortest, longest)))
    ["lose", "next", kind] => :inject(:lose_next(parse_kind(kind)))
    ["disconnect", node] => :inject(:disconnect(parse_node(node)))
    ["reconnect", node] => :inject(:reconnect(parse_node(node)))
    ["recover"] => :recover
    ["wait", span] => :wait(parse_span(span))
    ["expect", what, state] => :check(parse_condition(what, state), none)
    ["expect", what, state, "within", span] =>
      :check(parse_condition(what, state), parse_span(span))
    else => fail Problem.command
  }
}

fn parse_node(word: Str) -> Node { Node.from_name(word) else fail Problem.node }

fn parse_kind(word: Str) -> Kind { Kind.from_name(word) else fail Problem.kind }

fn parse_crash_point(word: Str) -> CrashPoint {
  CrashPoint.all.first_where(point => point.words.trim_prefix("before ") == word)
    else fail Problem.crash_point
}

fn parse_message(word: Str) -> Message {
  (kind, rest) = word.cut('(')
  number = rest?.strip_suffix(")")?.to_int() else fail Problem.message_form
  Message { kind: parse_kind(kind), visit: Visit.of(number) else fail Problem.message_form }
}

fn parse_percent(word: Str) -> Percent {
  number = word.strip_suffix("%")?.to_int() else fail Problem.percent
  Percent.of(number) else fail Problem.percent
}

fn parse_span(word: Str) -> Span { spans.parse(word) else fail Problem.duration }

fn parse_delay(first: Str, second: Str) -> Delay {
  shortest = parse_span(first)
  longest = parse_span(second)
  if max(shortest, longest) > longest_delay { fail Problem.delay_too_long }
  if shortest > longest { fail Problem.delay_order }
  Delay { shortest, longest }
}

fn parse_condition(what: Str, state: Str) -> Condition {
  match (what, state) {
    ("lamp", "on" | "off") => :lamp(state == "on")
    ("hook", "on" | "off") => :hook(state == "on")
    ("signal", _) => :signal(Signal.from_name(state) else fail Problem.condition)
    (_, "up" | "down") => :power(parse_node(what), state == "up")
    else => fail Problem.condition
  }
}
