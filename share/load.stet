// How loud one day is in one area, in noise points.

// `planned` is the work that's on the day, and `held` is the work that has been asked to move to
// it.
pub data Load { allowance: Int, planned: Int, held: Int }

pub fn Load.total(self) -> Int { @planned + @held }
pub fn Load.is_over(self) -> Bool { @total() > @allowance }
pub fn Load.excess(self) -> Int { max(0, @total() - @allowance) }
pub fn Load.room(self) -> Int { max(0, @allowance - @total()) }
