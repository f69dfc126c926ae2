# Notes

## Open questions about the spec
- Is a stalled chain "slower" in a saved file if its worst age grows, though it waits no longer? For now it isn't, as for a recommended swap: a stalled chain goes by its wait alone, and no "But it slows" line names it. So such a swap is saved. If the chain then flows, comparing the new file with the saved one titles it SLOWER.

## Rules that must always hold
1. Every age that I'm shown comes from a real sequence of reads and writes, and is exactly the output's time minus the sample's time.
2. No output in the run was older than the worst age that I'm shown, or younger than the best.
3. A chain that never produces output is flagged, and never passes as a fast one.
4. A swap is recommended only if its rerun shortens the chain. A plan's step shortens a chain that the steps before it left troubled. A single swap is saved only if, after the swaps saved before it, it shortens a chain that it's recommended for.
5. A recommended swap never makes a job miss a deadline that it met before, for as long as the run lasts. Nor do the saved swaps together.
6. The processor always runs the most urgent job that's ready. A job reads when it first runs, and publishes when it finishes.
7. The worst reaction that I'm shown is a real sample's, and no sample that got through waited longer.
8. Outside a plan, a swap that shortens the chain is refused only if it makes a job late, stops another chain, or makes a stalled one wait longer.
9. Without `--for`, exit code 0 means that no longer run would show the new set a greater age, a longer reaction or a missed deadline.
10. An update never passes if it lacks a chain that the old set had.
11. A file means the same with any of the three line endings: LF, CR LF and a lone CR.
12. An update never passes with a chain over a budget that either file gives it.
13. If I make a plan's swaps in order and rerun for as long, I get its `plan` rows, no job is newly late, and no chain is newly troubled.
14. Without budgets, `--plan`, `--save` or a chain that's cut short, every report is as it was before they were added.
15. The saved file differs from the new one just as the `Saved` line says, and in no other way.
16. The file that `--save` names is never left half written.
17. No file is written without `--save`, or by a run that exits with 2.
18. In a saved file, no job is newly late, and no chain is stopped, or slower unless the report shows it.
19. An update never passes with a chain cut short.
20. Saving over the new file never loses an edit that I made during the run, except in the last instant, as README.md says.

## Other rules
- A chain of the new set is troubled if it never produces output, stalls, or has a worst age or worst reaction that's over its limit, by any amount. A measure's limit is its budget, or else the old set's figure, if there is one. If the old chain stalled, its worst age and its wait are those figures, so an update that revives a dead chain is slower if it exceeds either. Otherwise it's "recovered", as is a chain that had no output.
- For each measure, the tighter of the two files' budgets counts, or the only one. Equal is within. Only the new set is held to a budget.
- A flowing chain that exceeds a budget is OVER BUDGET, even if it's faster, recovered or new. A slower one is "slower, within budget" if every measure that grew has a budget, and otherwise SLOWER.
- Only a chain that flows in the new set gets a `Budget:` line. It comes after the remarks and the `--trace` lines, and before the lines about swaps.
- A budget line is a mistake if it has no setting, an unknown or repeated one or a zero time, if its own file lacks the chain, or if the chain has a budget line already.
- A swap shortens a chain if its worst age or its worst reaction gets shorter, and neither gets longer. Making a silent or stalled chain flow counts too, even if its worst age grows.
- A swap introduces a miss if any job that met its deadline misses it in the rerun, even if fewer jobs miss in all.
- The wait for a chain's first output doesn't count toward its age or its reaction.
- Between two tasks, a chain goes only through the first buffer in the reader's `reads` that the writer writes. If there's none, the chain has no output.
- There's one processor, and each task has one fixed run time.
- Among equal priorities, the job that was released first runs first, and then the task that's listed first. They don't preempt each other.
- A late job runs to its end, and its task's later jobs wait behind it. None is dropped.
- Finishing on the deadline meets it. A job that's unfinished when the run ends has missed only if its deadline has come.
- A value that's published at the moment that a job starts is read by that job.
- A buffer may have several writers. A value from a task that isn't the chain's own replaces the sample, and carries none.
- A result that came from no sample, as at start-up, isn't an output. Reactions count from the first sample that got through.
- A chain has stalled as soon as its wait equals its longest finished reaction, since that wait can only end later.
- A sample that's published several times is lost at most once, and only if none of its copies was read. One that's still in its buffer when the run ends isn't lost.
- A chain may have a single task, or visit a task twice. One that names an unknown task is an error, and so is a file with no chains.
- A chain that's cut short is troubled too, whatever its figures, and is named among the others in the new file's order. Swaps and plans ignore the cut: in their rules, a chain is troubled only by its figures. "Still troubled" does name it.
- A chain that's only in the old set is DROPPED, whatever it did there. It gets no line about swaps, and has no effect on other chains' swaps. The last line names dropped chains after the other troubled ones, in the old file's order.
- A chain that's only in the new set is trouble only if it has no output, stalls or is over a budget.
- Both sets run for the longer of their default lengths: twice the latest offset, plus three cycles, plus the largest sum of a chain's periods and deadlines. A cycle is the periods' least common multiple, however long.
- The limit of 100 million jobs goes by that shared length, and by each set alone. A job that would be released just as the run ends isn't counted.
- The report says when a run may not cover the whole schedule, and that doesn't change the exit code. A full run has the set's default length, but allows a whole cycle in place of the deadline for each task that missed one. No run is full for an overloaded set.
- A set is overloaded if its load is over 100% by any amount, even if that prints as 100.0%.
- A swap may be of any two tasks, on the chain or not. Outside a plan, each recommendation is for the new set as given, and two of them may not work together.
- The best swap is the one that leaves the fewest other chains both slower and troubled. Ties go to one that leaves the chain within its budgets, then the shortest reaction, then the shortest age, then the closest priorities, then the tasks that are listed first. The report names each flowing chain that it slows.
- A swap that stops another chain, or makes a stalled one wait longer, is never recommended, even if that wait then ends. For a stalled chain, a swap has to give a worst reaction that's no longer than the wait that was seen.
- A flowing chain's excess is the sum of the amounts by which its two measures exceed their limits. Other chains have none.
- Each step of a plan tries every swap on the set so far, for the same length of run. One qualifies if it would be approved alone for a chain that's still troubled, raises no flowing chain's excess, and makes a chain flow or lowers the total excess. A chain that only begins to flow with the swap may have any excess.
- A step takes the swap that leaves the fewest chains not flowing, then the least total excess, then the closest priorities, then the tasks that are listed first. The plan ends when none qualifies.
- With `--plan`, the report always has a Plan section, even if no chain is troubled. "Still troubled" includes dropped chains. Titles, `Budget:` lines, the last line and the exit code judge the new set as given.
- `--save` makes a plan's steps in order, or else the chains' swaps in the report's order. Each exchanges the priorities that its two tasks have by then. A swap that several chains share is judged once, at the first of them, and has to shorten only one of them. Once it's saved, no later swap may slow any of them.
- A single swap is judged for saving against the set so far, and not the new set. So it may not make a job late again that an earlier one rescued, or stop or slow a chain that an earlier one made flow.
- A task that ends up with the priority that it had isn't in the `Saved` line, and keeps its spelling, such as `+07`. A changed priority is a plain whole number, in the file and in that line.
- The saved file is a copy of the new file as it was read, when the run began. Unless FILE is the new file, it replaces whatever FILE holds when the run ends, even if that's the old file or has been edited meanwhile.
- FILE counts as the new file if the two lead to one file, even by a hard link, either as the run begins or as it saves. An edit that leaves the same bytes isn't a change.
- FILE is saved before the report is printed, so it stays saved if the report is then lost. If it can't be saved, the exit code is 3, whether or not there's trouble.
