// The plan that's being worked on, and what follows from it.
import ./examples
import ./plan { Plan }
import ./report { Report }

pub var plan = examples.tokamak()
pub live report = Report(@plan)

pub fn change_to(take next: Plan) { @plan = next }
