// Limits the logins and sign-ups that are in progress. Each holds one of the slots that uploads use
// while it waits for its password to be checked, and anyone can send one.
import error
import server/http { Request, Response }
import server/slots

const own_slots = slots.Limit { name: "an address's passwords", max_per_key: 4 }

// They get a quarter of the server's slots. Half of those go to whoever asks, and the rest only a
// few to each address, so that one address can't keep everyone from logging in.
pub fn run(request: Request, respond: fn() -> Response fails error.Error) -> Response {
  capacity = http.capacity() else panic("the server is running")
  eighth = slots.Limit { name: "passwords", max_per_key: capacity.max_long_running / 8 }

  slots.try_run(eighth, "common", respond)
    else slots.try_run(own_slots, "{request.source()}", () => {
      slots.try_run(eighth, "spare", respond) else fail busy()
    })
    else fail busy()
}

fn busy() -> error.Error {
  error.with_retry_after(error.unavailable("too many passwords are waiting to be checked"), 1s)
}
