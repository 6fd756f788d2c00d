// What headquarters records about the map.
import json { Json }
import ./geo { Position }

pub type Name = Text where not it.is_blank() and it.char_count() <= 200
pub type Yen = Int where 0 <= it <= 1_000_000_000_000

// `spending_yen` is what its people spend in a year at convenience stores of every chain.
pub data Neighborhood is Json { name: Name, center: Position, spending_yen: Yen }
