# Reviews

## 2027-01-09, at 065d137
I found one bug, which is of speed. I found no wrong figure, wrong exit code, damaged file or panic.

### What I tried
- 25,000 random updates against a separate model, written for this review. They had ties, offsets, late
  jobs, overloads, shared buffers, budgets, dropped chains, `--plan` and `--for`. Every row, last line,
  exit code, saved file, `Saved` line and late-job warning agreed. Where a report gave no warning of a
  short run, a run five times as long found nothing new.
- Odd text: byte-order marks, mixed line endings, `priority=` in comments, signed, padded and extreme
  priorities, other encodings, a doubled file, a report as input, and a file cut at each byte.
- `--save` to links, folders, pipes, devices, a full disk and odd names, and with input from a pipe.
  40 runs at once and 200 kills, all saving over the new file, left it whole.
- The largest times, runs near the limit on jobs, 300 chains on 100 tasks, and 5,000 tasks with
  `--no-swaps`.

### Bug: `--trace` takes nearly two minutes on a run of 7 seconds
This script writes 46 tasks and 225 chains, with a 60 Hz camera. It's within the limit on jobs.

    echo "task camera period=16.667ms run=2ms priority=50 writes=image"
    for i in $(seq 15); do
      echo "task fast$i period=1ms run=10us priority=$((200+i))"
      echo "task filter$i period=100ms run=300us priority=$((40-i)) offset=$((i*3))ms reads=image writes=b$i"
      echo "task act$i period=10ms run=50us priority=$((90-i)) reads=$(seq -s, -f b%g 15)"
      for j in $(seq 15); do echo "chain c$i.$j: camera -> filter$i -> act$j"; done
    done

- **Input:** with that saved as `cam`, `how-old cam cam --trace`.
- **Right answer:** the report in seconds. `how-old cam cam` takes 7 s, no swap is tried, and `--trace`
  only lists events of those same two runs. README.md's section on speed gives it no cost.
- **What it did:** it took 105 s, and printed nothing until the end. It takes a large set to matter: a
  like one with 30 chains took 12 s, against 2 s.

### Known gaps that could hurt, for the owner to decide
README.md or NOTES.md names each of these, so I don't count them as bugs. I saw each one.

1. **Without `--plan`, `--save` can write a worse file than it was given.** This is the open question
   in NOTES.md. Should it refuse, or at least warn whenever a chain gets worse?
   - Take tasks a, b and c, each with `period=10ms run=1ms` and reading what the one before it writes.
     The chains are `bc: b -> c` and then `ab: a -> b`. The priorities are 2, 1, 3 in the old file and
     3, 1, 2 in the new. The report shows a `swap` row of 2ms for both chains. In the saved file both
     have an age of 10ms, though ab had 3ms before. There's no warning.
   - Add `deadline=2ms` to task a, and the saved file misses 7 deadlines where the new one missed none.
     That brings a warning, but only after FILE is replaced.
   - The saved file can stop a chain, with no warning. Here `loop` flows in the new set, and has
     NO OUTPUT in the saved one. The old file differs only in b's `priority=5 offset=81ms`.

         task a period=12ms run=3ms priority=0 deadline=39ms reads=z writes=x,y
         task b period=12ms run=2ms priority=4 offset=37ms reads=x writes=y
         task c period=13ms run=5ms priority=5 offset=11ms reads=y writes=z
         chain one: a
         chain loop: c -> a -> b -> c
         budget loop age=63ms

   - Even one swap can push a healthy chain over its budget. Take just a and b, reading each other, with
     priorities 2 and 1 in both files. Give chains `a -> b` and `b -> a` a budget of `age=5ms` each. The
     report says "But it slows", and not that it breaks the budget. Each run that saves over the new
     file undoes the last.
2. **`--save` can replace the old file without a word.** `how-old old new --save old` loses the baseline
   and any budget that only it had. A slower update that exited with 1 then passes with 0. Only NOTES.md
   says so. Should it refuse?
3. **Saving over the new file loses an edit made during the run.** I added a budget line during a long
   run, and it was gone afterward, with no warning. A plan can take minutes, so there's time for that.
4. **A motor that starts 5 s late passes.** Adding `offset=5s` to a chain's last task gives "same worst
   case" and exit code 0, even with `budget drive reaction=12ms`.
5. **A short `--for` passes a slower update.** Changing the motor's period from 10ms to 10.001ms takes
   the worst age from 2ms to 11.999ms. With `--for 50ms` the report warns, but a script sees only exit
   code 0.
