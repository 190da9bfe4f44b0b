// Lists that are sent a page at a time.
import json { Json }
import server/http

pub type PageSize = Int where 1 <= it <= 200

// `from` is the previous page's `next`.
pub data Wanted is http.Query { from: Text = "", limit: PageSize = 50 }

pub data Entry is Json { id: Text, name: Text }

pub data Listing { items: List<Entry>, next: Text? }
pub Listing is Json { writes_null = true }
