// Parses a line into a request. README.md lists the commands.
import ./refusal { Refusal }

pub type Request = lockers

pub fn parse(line: [u8]) -> Request {
  text = line.utf8() else fail Refusal.unknown_command
  match text.words().list() {
    ["lockers"] => :lockers
    [word, ..] if is_command(word) => fail Refusal.bad_arguments
    else => fail Refusal.unknown_command
  }
}

fn is_command(word: Str) -> Bool { word is "lockers" }
