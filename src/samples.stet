// The farmer's measurements.
import time

// A distance along a fish, in whichever unit the farmer measures.
pub type Distance = Decimal(2)

// The upper limits are far beyond any pond. They keep the arithmetic on whole numbers exact.
pub type Length = Distance where 0 < it <= 100_000
pub const max_fish = 1_000_000_000

// All of a sample's fish that have one length.
pub data Tally { length: Length, count: Int } where 1 <= count <= max_fish

// One netful. `sheets` gives each length once, shortest first.
pub data Sample { date: time.Date, tallies: List<Tally> } where tallies.size > 0

pub fn Sample.fish_count(self) -> Int { @tallies.sum(tally => tally.count) }
