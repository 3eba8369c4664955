// Reads the council's map. README.md describes the format.
import ./conditions { Condition }
import ./roads { Mark, MarkKind, Road }
import ./shire { Shire }
import ./units { Metres, Name }

const max_marks = 5_000

pub data BadMap { problem: Text }

// A road whose marks are still being read.
data Draft { name: Name, marks: List<Mark> = [] }

pub fn parse(text: Str) -> Shire fails BadMap {
  var drafts = List<Draft>()
  for index, line in text.lower_ascii().lines() {
    read_line(edit drafts, line) catch e {
      fail BadMap { problem: "line {index + 1}: {e.problem}" }
    }
  }

  marks = drafts.flat_map(draft => draft.marks)
  check_marks(marks)
  map = Shire(drafts.map(draft => draft.finish()), only_town(marks))
  check_joined_up(map)
  map
}

fn read_line(edit drafts: List<Draft>, line: Str) fails BadMap {
  (content, _comment) = line.cut('#')
  match content.words().list() {
    [] => {}
    ["road", word] => {
      name = parse_name(word)
      if drafts.any(draft => draft.name == name) {
        fail BadMap { problem: "there's already a road called {name}" }
      }

      drafts.push(Draft { name })
    }
    [distance, kind, name] => {
      if drafts.is_empty() { fail BadMap { problem: "a mark has to follow a road" } }
      mark = Mark { at: parse_distance(distance), kind: parse_kind(kind), name: parse_name(name) }
      drafts[drafts.size - 1].add(mark)
    }
    else => fail BadMap { problem: "expected `road NAME` or `KM KIND NAME`" }
  }
}

fn parse_name(word: Str) -> Name {
  Name.of(word) else fail BadMap { problem: "a name is 1 to 40 letters, digits and hyphens" }
}

fn parse_kind(word: Str) -> MarkKind {
  MarkKind.from_name(word)
    else fail BadMap { problem: "a mark is a town, a place, a property or a creek" }
}

fn parse_distance(word: Str) -> Metres {
  if units.parse_km(word) is some(metres) and Metres.of(metres) is some(at) { return at }
  fail BadMap {
    problem: "a distance is 0 to {units.km(units.max_road_length)} km, in whole metres",
  }
}

fn Draft.add(edit self, take mark: Mark) {
  if @marks.any(other => other.name == mark.name) {
    fail BadMap { problem: "{mark.name} is on {@name} twice" }
  }

  if @marks.last() is some(previous) and mark.at < previous.at {
    fail BadMap { problem: "{mark.name} is listed after {previous.name}, but comes before it" }
  }

  @marks.push(mark)
}

fn Draft.finish(self) -> Road {
  if @marks.size < 2 or @marks[0].at != 0 or @marks[@marks.size - 1].at == 0 {
    fail BadMap { problem: "{@name} needs a mark at km 0 and another at its far end" }
  }

  Road { name: @name, marks: @marks }
}

fn check_marks(marks: [Mark]) {
  if marks.size > max_marks {
    fail BadMap { problem: "there are more than {max_marks} marks" }
  }

  var kinds = Map<Name, MarkKind>()
  for mark in marks {
    kind = kinds.get_or_insert(mark.name, mark.kind)
    if kind != mark.kind {
      fail BadMap { problem: "{mark.name} is both a {kind.name} and a {mark.kind.name}" }
    }
  }
}

fn only_town(marks: [Mark]) -> Name {
  [town] = Set.of(marks.filter(mark => mark.kind is :town).map(mark => mark.name)).keys()
    else fail BadMap { problem: "there has to be exactly one town" }
  town
}

// A misspelled junction would otherwise strand properties, with no repair to offer them.
fn check_joined_up(map: Shire) {
  for i, access in map.access_from_legs(List.filled(map.legs.size, Condition.open)) {
    if access is :closed {
      fail BadMap { problem: "no road leads from town to {map.properties[i].name}" }
    }
  }
}
