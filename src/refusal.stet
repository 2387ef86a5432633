// The reasons for which a statement changes nothing, and the words for them.
import ./order { max_pieces }

pub type Refusal = too_many_pieces

pub fn Refusal.reason(self) -> Text {
  match self {
    :too_many_pieces => "the order would have more than {max_pieces} pieces"
  }
}
