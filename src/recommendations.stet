// What trying swaps came to. The report prints it, and --save makes its swaps.
import ./advice { Advice }
import ./comparison { Version }
import ./plan { Plan }

pub type Recommendations =
  | not_tried
  | single(List<Advice?>)  // There's an item for each chain of the new set.
  | planned(Plan)

// The run that the `plan` rows are of. It's none unless there's a plan with steps.
pub fn Recommendations.plan_rerun(self) -> read Version? {
  if self is :planned(plan) and not plan.swaps.is_empty() { plan.rerun.after } else { none }
}
