// The plans that an example, a file or an earlier plan has replaced.
import json { Json }
import ./plan { Plan }

const max_kept = 5

// The latest is first.
pub data Kept { plans: List<Plan> = [] }
pub Kept is Json

// A plan that's kept already moves to the front, so that it isn't the next to go.
pub fn Kept.add(edit self, plan: Plan) {
  spec others = (old @plans).filter(other => other != plan)
  claim @plans.size == min(others.size + 1, 5)
  claim @plans[0] == plan and every i in 1..@plans.size { @plans[i] == others[i - 1] }

  @plans = [plan] + @plans.filter(other => other != plan)
  @plans.truncate(max_kept)
}
