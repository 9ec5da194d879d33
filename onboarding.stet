// Moves invented warehouse recruits through screening, classes and mentoring, a day at a time.

import ./plan { BadPlan, CheckedPlan, Plan, check }

// A warehouse partway through its hiring.
pub type Warehouse { plan: CheckedPlan }

// Returns a warehouse that has its experienced workers, and no applicants yet.
export fn Warehouse.new(plan: Plan) -> Warehouse fails BadPlan {
  claim if succeeds { result.plan == plan }

  Warehouse { plan: check(plan) }
}
