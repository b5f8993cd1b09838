// How a caller asks for one page of a list.
import server/owned

// Reads `after` and `limit` from the query string.
pub type Paging = owned.Wanted<100>
