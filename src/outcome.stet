// How one attempt to hand a copy to the relay ended.
// - `accepted`: the relay took it.
// - `deferred`: the relay certainly didn't take it, and may do so later.
// - `rejected`: the relay refused the subscriber's mailbox for good. Only this is a bounce.
// - `refused`: the relay refused it for good, for any other reason.
// - `unknown`: the relay may have taken it, and we never heard.
pub type Outcome = accepted | deferred | rejected | refused | unknown
