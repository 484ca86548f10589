// The kinds of number in a scenario. None has an upper limit, other than that of an Int.

pub type Viewers = Int where it >= 0

// An amount of a link's capacity, in whole kilobits per second.
pub type Kbps = Int where it >= 0

// The data rate of one viewer's stream, or what a step adds to it, in whole kilobits per second.
pub type Rate = Int where it >= 1

// A plan of twice the weight is entitled to twice the data rate for each viewer.
pub type Weight = Int where it >= 1
