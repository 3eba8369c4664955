// A road on the council's map, and the marks along it.
import ./units { Metres, Name }

// Roads meet wherever they share a mark, unless it's a creek, which may cross many roads.
pub type MarkKind = town | place | property | creek

pub data Mark { name: Name, kind: MarkKind, at: Metres }

// The marks are in order, and the first and the last are the road's ends.
pub data Road { name: Name, marks: List<Mark> }
  where marks.size >= 2 and marks[0].at == 0 and marks[marks.size - 1].at > 0

pub fn Road.start(self) -> read Mark { @marks[0] }
pub fn Road.end(self) -> read Mark { @marks[@marks.size - 1] }
pub fn Road.length(self) -> Metres { @end().at }
