// Parses a line into a request. Upper and lower case are the same.

pub type WaitMinutes = Int where 1 <= it <= 1_440

pub type Request = query(Query) | command(Command)

pub type Query = status

pub type Command = wait(WaitMinutes)

pub table Verb | usage: Str {
  status       | "STATUS"
  wait         | "WAIT minutes (1 to 1440)"
}

pub type ParseError = unknown | usage(Verb)

pub fn parse(line: [u8]) -> Request fails ParseError {
  text = (line.utf8() else fail ParseError.unknown).lower_ascii()
  words = text.words().list()
  verb = Verb.from_name(words.first() else fail ParseError.unknown) else fail ParseError.unknown
  parse_arguments(verb, words[1..]) else fail ParseError.usage(verb)
}

fn parse_arguments(verb: Verb, arguments: [Str]) -> Request? {
  match (verb, arguments) {
    (:status, []) => :query(:status)
    (:wait, [minutes]) => :command(:wait(try WaitMinutes.of(try minutes.to_int())))
    else => none
  }
}
