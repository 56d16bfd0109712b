// How every list is sent: a page at a time, with the cursor for the next.
import json { Json }
import server/http

type PageSize = Int where 1 <= it <= 1_000

pub data Wanted is http.Query { from: Text = "", limit: PageSize = 100 }

pub data Listing<T> { items: List<T>, next: Text? }
pub Listing<T: Json> is Json
