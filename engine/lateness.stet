// When a call is late, and what that adds to its cost.

// A call is late if its time is over the reach, or it has no route.
pub data Lateness { reach: u16, penalty: u32 = 0 }
