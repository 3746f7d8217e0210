// Stops saving new runs and sweeps while there's still memory left to serve the saved ones.
import error
import serving
import server/http { Request, Response, SignedIn }
import ./state { database }

// The store would go on saving until 75% of memory is in use. But that's also where the runtime
// stops any request that needs a few megabytes, as one that plays a long trace does. What's between
// the two is for requests, and for the saves that are under way when the server fills.
const max_percent_kept = 40

// This measures all that outlasts a request, so it counts accounts and idempotency keys too.
pub fn is_full() -> Bool { serving.lasts_past(max_percent_kept, pages: 0) }

// Calls `save`, unless the server is full. Then it fails with 507, but a request that repeats one
// that was saved still gets the response that the store kept for it.
pub fn save_unless_full(
  caller: SignedIn<Text>,
  request: Request,
  save: fn() -> Response fails error.Error,
) -> Response {
  if not is_full() { return save() }

  // Only a write looks up the request's idempotency key. If the store knows that key, it answers
  // without running the change. Otherwise the change fails, which saves nothing, not even the key.
  database.write(request, caller, (_, _) => {
    full = error.new(507, "saved data has all the memory that it may take", code: "memory")
    fail error.with_client_message(full, "there's no room to save it")
  })
}
