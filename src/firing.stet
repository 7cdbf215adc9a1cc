// One firing of the kiln, as it's saved.
import ./plan { Plan }

pub data Firing { plan: Plan }
