// What a request needs from the server and from Postgres to get through thousands of pages.
import sql
import server/db { Tx }
import server/http

// These are for each route that goes through many pages. A picture in every slot of thousands has a
// report of hundreds of MB.
//
// Keep `time_limit`, though 30 s is the default. On a route that sets it, `cpu` only limits each
// stretch of computing between two waits. On any other route, only two requests on a core may use
// more than `cpu` in total while they hold a connection and have saved nothing, so a third reader
// of a large handover would get 500.
pub const limits = http.Options { time_limit: 30s, cpu: 3s, memory: 2 << 30 }

// Even if they're all full, this many fit in a request's memory.
pub const pages_per_batch = 100

const jit_off: Sql = "select set_config('jit', 'off', true)"

// Stops Postgres from compiling statements for the rest of the transaction.
pub fn turn_off_jit(edit tx: Tx) { _ = tx.one<Text>("{jit_off}") }

// Does the same with no round trip of its own. Only a route that writes may queue a statement.
pub fn queue_jit_off(edit tx: Tx) { tx.execute("{jit_off}") }

// Other requests on this core only get a turn while this one waits for a statement, and Postgres
// ends a transaction that sends none for 3 s. So a long computation has to send one now and then.
pub type KeepAlive { silent_since: MonotonicTime }

const longest_silence = 50ms

pub fn KeepAlive.new() -> KeepAlive { KeepAlive { silent_since: Clock.monotonic() } }

pub fn KeepAlive.ping_if_due(edit self, edit tx: Tx) {
  if Clock.monotonic() - @silent_since <= longest_silence { return }
  _ = tx.one<Int>("select 1")
  @silent_since = Clock.monotonic()
}
