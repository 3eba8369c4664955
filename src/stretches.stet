// The condition records of one road.
import server/store
import ./conditions { Condition }
import ./units { Metres }

// The road between two distances. Two spans that only touch have no metre in common.
pub data Span { from: Metres, to: Metres } where from < to

pub data Stretch { span: Span, condition: Condition }

pub type Survey { pub readonly length: Metres, pub readonly stretches: List<Stretch> }

pub Survey is store.Row

// A road that's open from end to end.
pub fn Survey.new(length: Metres) -> Survey {
  require length > 0

  Survey { length, stretches: [Stretch { span: Span { from: 0, to: length }, condition: :open }] }
}
