// The words that the other modules share.

// The size of a promise, in whatever capacity is measured in: seats, bytes or cents.
pub type Units = Size where it >= 1

pub type PromiseId = distinct Int
pub type Outcome = claimed | declined | lapsed
pub data Promise { class: Text, size: Units, made_at: Moment }
