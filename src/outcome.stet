// How one attempt to hand a copy to the relay ended.
// - `accepted`: the relay took it.
// - `deferred`: the relay certainly didn't take it, and may do so later.
// - `rejected`: the relay refused it for good.
// - `unknown`: the relay may have taken it, and we never heard.
pub type Outcome = accepted | deferred | rejected | unknown
