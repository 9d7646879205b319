// The state of the interface, and what the planner can do to it. Nothing here uses a port.
import ./plan { Plan }

pub data App { plan: Plan, selected: Size = 0 }

pub fn App.new(take opened: Plan) -> App { App { plan: opened } }
