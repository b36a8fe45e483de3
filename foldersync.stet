// Plans a two-way sync of two folders, from their listings and a record of their last agreement.

import ./planner/plans { Plan }
import ./planner/walk

// Compares the two sides with the record of their last agreement, which is empty the first time.
// It returns what to do, in order, and what needs a person.
export fn plan() -> Plan { walk.plan_trees() }
