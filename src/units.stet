// The kinds of number in a scenario. Only a percentage has an upper limit below that of an Int.

pub type Viewers = Int where it >= 0

// An amount of a link's capacity, in whole kilobits per second.
pub type Kbps = Int where it >= 0

// The data rate of one viewer's stream, or what a step adds to it, in whole kilobits per second.
pub type Rate = Int where it >= 1

// A plan of twice the weight is entitled to twice the data rate for each viewer.
pub type Weight = Int where it >= 1

// How much of a link's capacity is kept free. It can't be all of it.
pub type HeadroomPercent = Int where 0 <= it <= 99
