// Long lists are sent a page at a time. A page's `next` is the `from` of the one after it.
import json { Json }
import server/http

pub type PageSize = Int where 1 <= it <= 200

pub data Paging { from: Text = "", limit: PageSize = 50 }
pub Paging is http.Query

pub data Page<T> { items: List<T>, next: Text? }
pub Page<T: Json> is Json
