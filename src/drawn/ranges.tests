// The numbers that several kinds of drawn input use.
pub type Second = Int where 0 <= it <= 60
pub type LagSeconds = Int where 0 <= it <= 10
pub type LossTenths = Int where 0 <= it <= 10
