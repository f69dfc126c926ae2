# Notes

## Rules that must always hold
1. The processor always runs the most urgent job that's ready. A job reads when it first runs, and publishes when it finishes.
2. Every age that I'm shown comes from a real sequence of reads and writes, and is exactly the output's time minus the sample's time. No output in the run was older than the worst, or younger than the best.
3. The worst reaction that I'm shown is a real sample's, and no sample that got through waited longer.
4. A chain that never produces output is flagged. An update never passes with such a chain, or with one that's dropped, cut short or over a budget that either file gives it.
5. Without `--for`, exit code 0 means that no longer run would show the new set a greater age, a longer reaction or a missed deadline.
6. A swap is recommended only if its rerun shortens the chain. A plan's step shortens a chain that the steps before it left too slow. A single swap is saved only if, after the swaps saved before it, it shortens a chain that it's recommended for.
7. No recommended swap, plan or saved file makes a job miss a deadline that it met before, for as long as the run lasts. None stops a chain, or slows one unless the report shows it.
8. Outside a plan, a swap that shortens the chain is refused only if it makes a job late, stops another chain, or makes a stalled one wait longer.
9. If I make a plan's swaps in order and rerun for as long, I get its `plan` rows, and no chain is newly troubled.
10. The saved file differs from the new one just as the `Saved` line says, and in no other way.
11. No file is written without `--save`, or by a run that exits with 2, and none is ever left half written.
12. Saving over the new file never loses an edit that I made during the run, except in the last instant, as README.md says.
13. A file means the same with any of the three line endings: LF, CR LF and a lone CR.

## Other rules
These are the ones that neither SPEC.md nor README.md gives.

### Task files
- A chain may have a single task, or visit a task twice. One that names an unknown task is an error, and so is a file with no chains.
- A budget line with no setting, or with an unknown or repeated one, is an error.

### The schedule
- Among equal priorities, the job that was released first runs first, and then the task that's listed first. They don't preempt each other.
- A late job runs to its end, and its task's later jobs wait behind it. None is dropped.
- Finishing on the deadline meets it. A job that's unfinished when the run ends has missed only if its deadline has come.
- A set is overloaded if its load is over 100% by any amount, even if that prints as 100.0%.
- A job that would be released just as the run ends doesn't count toward the limit on jobs.
- The report warns that a run may not cover the whole schedule unless it's a full run for both sets. A full run has the set's default length, but allows a whole cycle in place of the deadline for each task that missed one. No run is full for an overloaded set.

### Samples
- A value that's published at the moment that a job starts is read by that job.
- If a chain's task reads no buffer that the task before it writes, the chain has no output.
- A buffer may have several writers. A value from a task that isn't the chain's own replaces the sample, and carries none.
- A result that came from no sample, as at start-up, isn't an output.
- A chain has stalled as soon as its wait equals its longest finished reaction, since that wait can only end later.
- A sample that's published several times is lost at most once, and only if none of its copies was read. One that's still in its buffer when the run ends isn't lost.

### The report
- If the old chain stalled, its worst age and its wait are its figures, so an update that revives it is slower if it exceeds either. Otherwise it's "recovered", as is a chain that had no output.
- A chain that's only in the new set is troubled only if it has no output, stalls or is over a budget.
- A dropped chain is troubled whatever it did in the old set. It gets no line about swaps, and has no effect on other chains' swaps.
- The last line and "Still troubled" name the new set's troubled chains in the new file's order, and then the dropped ones in the old file's order.
- Only the new set is held to a budget, and only a chain that flows there gets a `Budget:` line. It comes after the remarks and the `--trace` lines, and before the lines about swaps.
- With `--plan`, the report has a Plan section even if no chain is troubled. Its `Budget:` lines still judge the new set as given.

### Swaps
- A swap may be of any two tasks, on the chain or not.
- A swap that makes any job newly late is refused, even if fewer jobs miss in all. So is one that makes a stalled chain wait longer, even if that wait then ends.
- A stalled chain goes by its wait alone, in a saved file as in a recommendation. So a swap may raise its worst age, and no "But it slows" line names it.
- The best swap for a chain is the one that harms the fewest other chains, by slowing them and leaving them too slow. Ties go to one that leaves the chain within its budgets, then the shortest reaction, then the shortest age, then the closest priorities, then the tasks that are listed first.

### Saving
- A swap that several chains share is judged once, at the first of them.
- A single swap is judged for saving against the set so far, and not the new set. So it may not make a job late again that an earlier one rescued, or stop or slow a chain that an earlier one made flow.
- A task that ends up with the priority that it had isn't in the `Saved` line, and keeps its spelling, such as `+07`.
- The saved file is a copy of the new file as it was read, when the run began.
- FILE counts as the new file if the two lead to one file, even by a hard link, either as the run begins or as it saves. An edit that leaves the same bytes isn't a change.
- FILE is saved before the report is printed, so it stays saved if the report is then lost.
