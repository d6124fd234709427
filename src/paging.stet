// Lists are sent a page at a time.
import json { Json }
import server/http

type PageSize = Int where 1 <= it <= 100

// `from` is the `next` of the page before.
pub data Wanted is http.Query { from: Text = "", limit: PageSize = 20 }

pub data Page<T> { items: List<T>, next: Text? }
pub Page<T: Json> is Json { writes_null = true }
