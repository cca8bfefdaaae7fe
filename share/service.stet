// The terms of the periodic service.

// The days from one service to the next.
pub type Interval = Int where 14 <= it <= 730, "Choose an interval from 14 to 730 days."
