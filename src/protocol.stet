// Parses a line into a request. README.md describes the protocol.
import ./delegate { Card, Grant, Millis, Side, Timing }

// A request that may change the chamber.
pub type Command =
  | issue(card: Card, side: Side)
  | insert(desk: Int, card: Card)
  | remove(desk: Int)
  | speak(desk: Int)
  | withdraw(desk: Int)
  | interject(desk: Int, speaker_desk: Int?)
  | accept(desk: Int, offerer_desk: Int?)
  | decline(desk: Int, offerer_desk: Int?)
  | stop(desk: Int)
  | chair(is_on: Bool)
  | next
  | call(card: Card)
  | extend(card: Card, extra: Grant)
  | timing(Timing?)
  | grace(desk: Int, extra: Grant)
  | reset

pub type Request = command(Command) | info | status | since(event: Size)

// The client is sent the case's name.
pub type ParseError = unknown_command | bad_arguments

pub fn parse(line: [u8]) -> Request {
  text = line.utf8_lossy().lower_ascii()
  words = text.words().list()
  [verb, ..] = words else fail ParseError.unknown_command
  arguments = words[1..]
  request: Request? = match verb {
    "issue" => parse_issue(arguments)
    "insert" => parse_insert(arguments)
    "remove" => parse_desk(arguments, desk => :remove(desk))
    "speak" => parse_desk(arguments, desk => :speak(desk))
    "withdraw" => parse_desk(arguments, desk => :withdraw(desk))
    "interject" => parse_desks(arguments, (desk, other) => :interject(desk, other))
    "accept" => parse_desks(arguments, (desk, other) => :accept(desk, other))
    "decline" => parse_desks(arguments, (desk, other) => :decline(desk, other))
    "stop" => parse_desk(arguments, desk => :stop(desk))
    "chair" => parse_chair(arguments)
    "next" => without_arguments(arguments, :command(:next))
    "call" => parse_call(arguments)
    "extend" => parse_extend(arguments)
    "timing" => parse_timing(arguments)
    "grace" => parse_grace(arguments)
    "reset" => without_arguments(arguments, :command(:reset))
    "info" => without_arguments(arguments, :info)
    "status" => without_arguments(arguments, :status)
    "since" => parse_since(arguments)
    else => fail ParseError.unknown_command
  }

  request else fail ParseError.bad_arguments
}

fn without_arguments(arguments: [Str], take request: Request) -> Request? {
  if arguments.is_empty() { request } else { none }
}

fn parse_issue(arguments: [Str]) -> Request? {
  [card, side] = arguments else return none
  :command(:issue(try Card.of(card), try Side.from_name(side)))
}

fn parse_insert(arguments: [Str]) -> Request? {
  [desk, card] = arguments else return none
  :command(:insert(try parse_number(desk), try Card.of(card)))
}

fn parse_chair(arguments: [Str]) -> Request? {
  match arguments {
    ["on"] => :command(:chair(true))
    ["off"] => :command(:chair(false))
    else => none
  }
}

fn parse_call(arguments: [Str]) -> Request? {
  [card] = arguments else return none
  :command(:call(try Card.of(card)))
}

fn parse_extend(arguments: [Str]) -> Request? {
  [card, seconds] = arguments else return none
  :command(:extend(try Card.of(card), try Grant.of(try parse_seconds(seconds))))
}

fn parse_timing(arguments: [Str]) -> Request? {
  if arguments is ["off"] { return :command(:timing(none)) }
  [limit_word, warn_word, protect_word] = arguments else return none
  limit = try Grant.of(try parse_seconds(limit_word))
  warn = try parse_seconds(warn_word)
  protect = try parse_seconds(protect_word)
  if warn > limit or protect > limit { return none }
  :command(:timing(Timing { limit, warn, protect }))
}

fn parse_grace(arguments: [Str]) -> Request? {
  [desk, seconds] = arguments else return none
  :command(:grace(try parse_number(desk), try Grant.of(try parse_seconds(seconds))))
}

fn parse_since(arguments: [Str]) -> Request? {
  [event] = arguments else return none
  :since(try parse_number(event))
}

fn parse_desk(arguments: [Str], make_command: fn(Int) -> Command) -> Request? {
  [desk] = arguments else return none
  :command(make_command(try parse_number(desk)))
}

fn parse_desks(arguments: [Str], make_command: fn(Int, Int?) -> Command) -> Request? {
  match arguments {
    [desk] => :command(make_command(try parse_number(desk), none))
    [desk, other] => :command(make_command(try parse_number(desk), try parse_number(other)))
    else => none
  }
}

fn parse_seconds(word: Str) -> Millis? {
  Millis.of(try Int(try parse_number(word)).checked_mul(1000))
}

fn parse_number(word: Str) -> Size? { Size.of(try word.parse_digits(10)) }
