// Places in Japan, and the distances between them.
import json { Json }

// These ranges cover Japan. They don't overlap, so a position with its two numbers swapped is
// refused.
pub type Degrees = Decimal(6)
pub type Latitude = Degrees where 20 <= it <= 46
pub type Longitude = Degrees where 122 <= it <= 154

pub data Position is Json { latitude: Latitude, longitude: Longitude }
