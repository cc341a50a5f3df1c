// The house that someone has chosen. Its story comes a moment later, as `today.household`.
pub var home: Size? = none

pub fn choose(chosen: Size?) { @home = chosen }
