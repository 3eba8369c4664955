// Parses a line into a request. README.md lists the commands.
import ./refusal { Refusal }
import ./units { Name }

pub type Request = select(road: Name)

pub fn parse(line: [u8]) -> Request fails Refusal {
  text = line.utf8_lossy().lower_ascii()
  match text.words().list() {
    ["road", name] => :select(parse_name(name))
    ["road", ..] => fail Refusal.usage("road NAME")
    else => fail Refusal.not_a_command
  }
}

fn parse_name(word: Str) -> Name { Name.of(word) else fail Refusal.bad_name }
