// How a search ends, whether it's for a completion or for an arrangement.

pub type Outcome<Find, Reason> =
  | found(Find)
  // These two mean that there's nothing to find. A Reason shows that without any searching.
  | blocked(Reason)
  | exhausted
  // These three mean that there may be something.
  | out_of_time
  | too_large
  | stopped
