// A simulated road, for trying a driver without a truck.

pub module

// A part of the road, in micrometers from where the paint gun started.
pub data Stretch { start: Int, end: Int }

pub fn Stretch.length(self) -> Int { @end - @start }
