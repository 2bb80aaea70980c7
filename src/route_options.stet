// Options that several modules' routes share.
import server/http

// For a read that may need more than a request's 250 ms of CPU time. With a `time_limit`, that
// limit is on each time slice and not on the whole request. `slow` isn't enough: it only lets a
// request pass the limit inside `database.read`, so one that reaches it just afterward gets 500.
pub const long_read = http.Options { time_limit: 30s }
