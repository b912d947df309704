// The numbers that sites and calls are described in.

pub const top_priority = 5
pub const max_rate = 10_000_000

// A larger number is more urgent.
pub type Priority = Int where 1 <= it <= top_priority

// A link that fades takes its room as a call of this priority would.
pub const fade_priority = top_priority + 1

// The priority of a call or of a fade.
pub type Urgency = Int where 1 <= it <= fade_priority

// Rates and capacities are in kilobits a second, in each direction.
pub type Rate = Int where 0 <= it <= max_rate

// A site's position in the sites file. Each site has one link, so this names the link too.
pub type SiteId = Size
