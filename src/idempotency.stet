// A reply that's stored under an idempotency key takes memory for a day. So a write that may add
// nothing, and can therefore be repeated without end, ignores its request's key.
import server/http { SignedIn }
import server/rules

// Pass this to `database.write` in place of the caller.
pub fn without_key(caller: SignedIn<Text>) -> rules.Actor<Text> {
  rules.caller(caller).ignore_idempotency_key()
}
