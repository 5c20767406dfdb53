// What every list takes.
import server/http

pub type PageSize = Int where 1 <= it <= 200
pub const default_size = 50

// `from` is the previous page's `next`.
pub data PageQuery is http.Query { from: Text = "", limit: PageSize = default_size }
