// Shapes that several routes share.
import format
import json { Json }

// A row's fields, with its id beside them.
pub data WithId<T> { id: Text, fields: format.Flat<T> }
pub WithId<T: Json> is Json

pub fn with_id<T: Owned>(id: Str, take fields: T) -> WithId<T> {
  WithId { id, fields: format.Flat(fields) }
}
