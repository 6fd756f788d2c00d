// The limits that have to be above the usual ones, for a city center.
import server/http
import server/saved_state

// For each route that works out an estimate. In a city center that can be 100 MB, and so can a
// round of notices, which takes time to save and to send.
pub const city_sized = http.Options { memory: 1 << 30, cpu: 5s }

// For a site's file. Unlike a read, a stream is stopped at its limit on CPU time, so it gets a
// read's 30 s.
pub const file_stream = http.Options { cpu: 30s }

// A round of notices is one change, and in a city center it can be over the usual 64 MiB.
pub const store_options = saved_state.Options { max_change_bytes: 512 << 20 }
