// How a caller asks for one page of a list.
import server/http

pub type PageSize = Int where 1 <= it <= 200

pub const default_page_size = 50

// `from` is the `next` of the page before.
pub data Paging { from: Text = "", limit: PageSize = default_page_size }
pub Paging is http.Query
