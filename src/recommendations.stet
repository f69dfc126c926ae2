// What trying swaps came to. The report prints it, and --save makes its swaps.
import ./advice { Advice }
import ./plan { Plan }

pub type Recommendations =
  | not_tried
  | single(List<Advice?>)  // There's an item for each chain of the new set.
  | planned(Plan)
