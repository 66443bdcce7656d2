// What a service asks about, and what it's told.

pub type Verdict = allow | deny
pub type Hour = Int where 0 <= it <= 23

// Any field may be absent. A condition on an absent field doesn't hold.
pub data Request { role: Text? = none, path: Text? = none, hour: Hour? = none }
