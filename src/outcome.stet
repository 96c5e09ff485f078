// How one attempt to hand a copy to the relay ended.
// - `accepted`: the relay took it.
// - `deferred`: the relay certainly didn't take it, and may do so later.
// - `bounced`: the relay refused the subscriber's mailbox for good. Only this is scored.
// - `refused`: the relay refused it for good, for any other reason.
// - `unknown`: the relay may have taken it, and we never heard.
pub type Outcome = accepted | deferred | bounced | refused | unknown
