// Chooses the single swaps that --save makes. Each was approved alone, for the new set as given, so
// it's judged again here, on the set that the earlier ones have left.
import bitset { BitSet }
import ./advice { Advice, slowed_chains }
import ./comparison { Version }
import ./latency { is_slowed }
import ./priority_swap { Swap, is_swapped }

pub type SavedSwaps {
  pub readonly swaps: List<Swap>,
  pub readonly left_out: List<Swap>,
  pub readonly rerun: Version,  // The set with all of `swaps` made.
}

// `found` has an item for each chain of `base`.
pub fn SavedSwaps.new(base: Version, found: [Advice?]) -> SavedSwaps {
  // The rerun is of the set with just these swaps made in order, and is as long as its own run.
  claim is_swapped(base.set, result.swaps, result.rerun.set)
  claim result.rerun.outcome.end == base.outcome.end

  // No job is newly late, no chain is stopped, and no stalled one waits longer.
  claim advice.keeps_deadlines(base, result.rerun)
  claim every chain in 0..base.set.chains.size {
    advice.keeps_going(base.latency(chain), result.rerun.latency(chain))
  }

  // A chain is slower only if a recommended swap slows it alone, which the report says.
  claim every chain in 0..base.set.chains.size {
    if is_slowed(base.latency(chain), result.rerun.latency(chain)) {
      any item in found {
        item is some(best) and is_slowed(base.latency(chain), best.rerun.latency(chain))
      }
    }
  }

  var swaps = List<Swap>(), left_out = List<Swap>(), so_far = copy base
  for item in found {
    invariant is_swapped(base.set, swaps, so_far.set)
    invariant every chain in 0..base.set.chains.size {
      advice.keeps_going(base.latency(chain), so_far.latency(chain))
    }

    invariant every chain in 0..base.set.chains.size {
      if is_slowed(base.latency(chain), so_far.latency(chain)) {
        any other in found {
          other is some(best) and is_slowed(base.latency(chain), best.rerun.latency(chain))
        }
      }
    }

    best = item else continue

    // A swap that several chains share is judged only at the first of them.
    if swaps.has(best.swap) or left_out.has(best.swap) { continue }

    rerun = Version(best.swap.apply(so_far.set), base.outcome.end)
    helps = served_by(found, [best.swap])
      .list()
      .any(chain => latency.is_shortened(so_far.latency(chain), rerun.latency(chain)))
    slowed = slowed_chains(so_far, rerun)
    if helps
        and not advice.adds_a_miss(so_far, rerun)
        and not advice.stops_a_chain(so_far, rerun)
        and slowed_chains(base, best.rerun).has_all(slowed)
        and not served_by(found, swaps).has_any(slowed) {
      swaps.push(best.swap)
      so_far = rerun
    } else {
      left_out.push(best.swap)
    }
  }

  SavedSwaps { swaps, left_out, rerun: so_far }
}

// The chains that any of these swaps is recommended for.
fn served_by(found: [Advice?], swaps: [Swap]) -> BitSet {
  var chains = BitSet.new()
  for chain, item in found {
    if item is some(best) and swaps.has(best.swap) { chains.add(chain) }
  }

  chains
}
