// Shapes that several routes share.
import format
import json { Json }
import server/http
import server/store

// A row's fields, with its id beside them.
pub data WithId<T> { id: Text, fields: format.Flat<T> }
pub WithId<T: Json> is Json

pub fn with_id<T: Owned>(id: Str, take fields: T) -> WithId<T> {
  WithId { id, fields: format.Flat(fields) }
}

pub type PageSize = Int where 1 <= it <= 200

// `from` is the `next` of the page before.
pub data Paging is http.Query { from: Text = "", limit: PageSize = 50 }

pub data Listing<T> { items: List<T>, next: Text? }
pub Listing<T: Json> is Json { writes_null = true }

pub fn listing<T: Owned>(take page: store.Page<T>) -> Listing<T> {
  Listing { items: take page.items, next: take page.next }
}
