// The boats and their launch order, which is as much of a plan as is saved.
import json { Json }
import ./crew { Crew }
import ./design { Design }
import ./plan { Plan }
import ./venue { Venue }

pub data Fleet is Json { designs: List<Design>, launch_order: List<Crew> }

pub fn Fleet.of(plan: Plan) -> Fleet {
  Fleet { designs: plan.designs, launch_order: plan.launch_order }
}

// A saved fleet that breaks the rules is ignored.
pub fn Fleet.plan_at(self, place: Venue) -> Plan {
  Plan.restore(place, @designs, @launch_order) else Plan(place)
}
