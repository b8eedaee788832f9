// Shares the server among uploads and downloads, which last as long as their clients like. An
// attempt only counts once the server takes it up, so no one account may be able to fill the
// server.
import error
import runtime
import server/http
import server/slots

const own_slots = slots.Limit { name: "own transfers", max_per_key: 8 }

// Half of the server's slots go to whoever asks, or an eighth while memory is short. Once they're
// taken, each account has a few more.
pub fn run<R, E>(account: Str, transfer: fn() -> R fails E | error.Error) -> R
    fails E | error.Error {
  capacity = http.capacity() else panic("the server is running")
  common_slots = slots.Limit {
    name: "common transfers",
    max_per_key: capacity.max_long_running / if is_memory_short() { 8 } else { 2 },
  }

  slots.try_run(common_slots, "", transfer)
    else slots.try_run(own_slots, account, transfer)
    else fail error.new(429, "the server is busy, so send or fetch at most 8 at once", code: "busy")
}

// Once half of its memory is in use, the server turns away part of a rush before any route sees it.
// This leaves room below that for each account's own transfers.
fn is_memory_short() -> Bool {
  runtime.read(:memory) is some(used)
    and runtime.read(:memory_limit) is some(limit)
    and used > limit / 8 * 3
}
