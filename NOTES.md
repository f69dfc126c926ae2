# Notes

## Open questions about the spec
- **What is a "troubled" chain?** Taken to be one that, in the new task set, never produces output, stalls, or has a longer worst age or worst reaction than in the old set, by any amount.
- **What does it mean for a swap to "shorten" a chain?** Taken to mean that its worst age or its worst reaction gets shorter, and neither gets longer. Making a silent or stalled chain flow counts too.
- **What is an "introduced" miss, if the new set already misses deadlines?** Taken job by job: no job that met its deadline may miss it in the rerun, even if fewer jobs miss in all.
- **How many processors, and do run times vary?** One processor, and each task has one fixed run time.

## Rules that must always hold
1. Every age that I'm shown comes from a real sequence of reads and writes, and is exactly the output's time minus the sample's time.
2. No output in the run was older than the worst age that I'm shown, or younger than the best.
3. A chain that never produces output is flagged, and never passes as a fast one.
4. A swap is recommended only if its rerun shortens the chain.
5. A recommended swap never makes a job miss a deadline that it met before.
6. The processor always runs the most urgent job that's ready. A job reads when it first runs, and publishes when it finishes.
