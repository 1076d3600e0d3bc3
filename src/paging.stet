// How every list is asked for and sent.
import json { Json }
import server/http
import server/store

pub type PageSize = Int where 1 <= it <= 200

// `from` is the `next` of the page before.
pub data PageQuery { from: Text = "", limit: PageSize = 50 }
pub PageQuery is http.Query

pub data Listing<T: Owned> { items: List<T>, next: Text? }
pub Listing<T: Json> is Json

pub fn listing<T: Owned>(take page: store.Page<T>) -> Listing<T> {
  store.Page { items, next } = take page
  Listing { items, next }
}
