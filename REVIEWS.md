# Reviews

## 2027-01-09, at 065d137
I found one bug, which is of speed. I found no wrong figure, wrong exit code, damaged file or panic.

### What I tried
- 25,000 random updates against a separate model, written for this review. They had ties, offsets, late
  jobs, overloads, shared buffers, budgets, dropped chains, `--plan` and `--for`. Every row, last line,
  exit code, saved file, `Saved` line and late-job warning agreed. Where a report gave no warning of a
  short run, a run five times as long found nothing new.
- Odd text: byte-order marks, mixed line endings, `priority=` in comments, signed, padded and extreme
  priorities, other encodings, a doubled file, a report as input, and a file cut at each byte.
- `--save` to links, folders, pipes, devices, a full disk and odd names, and with input from a pipe.
  40 runs at once and 200 kills, all saving over the new file, left it whole.
- The largest times, runs near the limit on jobs, 300 chains on 100 tasks, and 5,000 tasks with
  `--no-swaps`.

### Bug: `--trace` takes nearly two minutes on a run of 7 seconds
This script writes 46 tasks and 225 chains, with a 60 Hz camera. It's within the limit on jobs.

    echo "task camera period=16.667ms run=2ms priority=50 writes=image"
    for i in $(seq 15); do
      echo "task fast$i period=1ms run=10us priority=$((200+i))"
      echo "task filter$i period=100ms run=300us priority=$((40-i)) offset=$((i*3))ms reads=image writes=b$i"
      echo "task act$i period=10ms run=50us priority=$((90-i)) reads=$(seq -s, -f b%g 15)"
      for j in $(seq 15); do echo "chain c$i.$j: camera -> filter$i -> act$j"; done
    done

- **Input:** with that saved as `cam`, `how-old cam cam --trace`.
- **Right answer:** the report in seconds. `how-old cam cam` takes 7 s, no swap is tried, and `--trace`
  only lists events of those same two runs. README.md's section on speed gives it no cost.
- **What it did:** it took 105 s, and printed nothing until the end. It takes a large set to matter: a
  like one with 30 chains took 12 s, against 2 s.

### Known gaps that could hurt, for the owner to decide
README.md or NOTES.md names each of these, so I don't count them as bugs. I saw each one.

1. **Without `--plan`, `--save` can write a worse file than it was given.** This is the open question
   in NOTES.md. Should it refuse, or at least warn whenever a chain gets worse?
   - Take tasks a, b and c, each with `period=10ms run=1ms` and reading what the one before it writes.
     The chains are `bc: b -> c` and then `ab: a -> b`. The priorities are 2, 1, 3 in the old file and
     3, 1, 2 in the new. The report shows a `swap` row of 2ms for both chains. In the saved file both
     have an age of 10ms, though ab had 3ms before. There's no warning.
   - Add `deadline=2ms` to task a, and the saved file misses 7 deadlines where the new one missed none.
     That brings a warning, but only after FILE is replaced.
   - The saved file can stop a chain, with no warning. Here `loop` flows in the new set, and has
     NO OUTPUT in the saved one. The old file differs only in b's `priority=5 offset=81ms`.

         task a period=12ms run=3ms priority=0 deadline=39ms reads=z writes=x,y
         task b period=12ms run=2ms priority=4 offset=37ms reads=x writes=y
         task c period=13ms run=5ms priority=5 offset=11ms reads=y writes=z
         chain one: a
         chain loop: c -> a -> b -> c
         budget loop age=63ms

   - Even one swap can push a healthy chain over its budget. Take just a and b, reading each other, with
     priorities 2 and 1 in both files. Give chains `a -> b` and `b -> a` a budget of `age=5ms` each. The
     report says "But it slows", and not that it breaks the budget. Each run that saves over the new
     file undoes the last.
2. **`--save` can replace the old file without a word.** `how-old old new --save old` loses the baseline
   and any budget that only it had. A slower update that exited with 1 then passes with 0. Only NOTES.md
   says so. Should it refuse?
3. **Saving over the new file loses an edit made during the run.** I added a budget line during a long
   run, and it was gone afterward, with no warning. A plan can take minutes, so there's time for that.
4. **A motor that starts 5 s late passes.** Adding `offset=5s` to a chain's last task gives "same worst
   case" and exit code 0, even with `budget drive reaction=12ms`.
5. **A short `--for` passes a slower update.** Changing the motor's period from 10ms to 10.001ms takes
   the worst age from 2ms to 11.999ms. With `--for 50ms` the report warns, but a script sees only exit
   code 0.

## 2027-01-09, second review, at 297fe7b
I found one more bug of speed, and a very small one in the `Saved` line. I found no wrong figure, wrong
exit code, damaged file or panic. The code hasn't changed since the first review, so its findings stand.

### What I tried
- 96,000 random updates against a model of the whole report, for the lines that the first review didn't
  list: `--trace`, titles, remarks, causes of no output, counts of misses, `Budget:`, "But it slows" and
  a plan's steps. They had loads up to 100% and over, deadlines beyond the period, and chains that revisit
  a task. Every word and figure agreed. I wrote the model after reading the code, so it could share a
  misreading of the rules.
- For the 50,000 default runs that passed or gave no warning, a run 40 times as long had the same exit
  code, and the same ages and reactions for the new set.
- Repeated, misspelled and empty options, and `--save` with its value missing.
- Saving with odd file modes, attributes, hard links, `..` after a link, names of 255 bytes, closed
  standard streams, and Ctrl-C during a run.
- Speed with shared priorities, misspelled buffers, overloads, a chain of 2,000 tasks and 10,000 chains.

### Bug 1: tasks that share a priority turn a run of 2 seconds into over 2 minutes
This writes a set with a 60 Hz camera, from a count of tasks, their period and their priority.

    gen() {
      echo "task camera period=16.667ms run=2ms priority=5000 writes=image"
      for i in $(seq $1); do echo "task t$i period=$2 run=20us priority=$(($3)) reads=image"; done
      echo "chain view: camera -> t1"
    }

- **Input:** `gen 1900 100ms 1 > same`, and then `how-old same same`. It's within the limit on jobs, has
  a load of 50%, and tries no swap.
- **Right answer:** the report in seconds. README.md says that near the limit, "running the two sets takes
  about 4 s". `gen 1900 100ms -i` gives each task its own priority, has the very same schedule and
  report, and takes 2 s.
- **What it did:** it took 128 s, and 150 s another time. It takes a large set to matter: 1,000 tasks took
  41 s against 0.9 s, and 300 took 3.3 s against 0.2 s. With 400 tasks in four levels, one for each
  period, it was 7.5 s against 1.2 s.

### Bug 2, very small: the `Saved` line garbles a name that isn't UTF-8
- **Input:** `how-old examples/old.tasks examples/new.tasks --save $'pr\xfcf'`, which is "prüf" in Latin-1.
- **Right answer:** the ticket says that the line "gives FILE as I typed it".
- **What it did:** it saved the right file, but printed the bytes `f4 8f bb bc` in place of `fc`, so the
  line names a file that doesn't exist. Names in UTF-8 are printed properly.

### More gaps that could hurt, for the owner to decide
The rules allow each of these, so I don't count them as bugs. I saw each one. The numbers go on from the
first review's.

6. **A swap can make a job that's barely late far later, and be called safe.** Here the watchdog misses
   its deadline by 1us. `how-old set set` says to swap it with the motor, and that "The rerun adds no
   missed deadline". It then finishes 84ms after its release, where it took 3ms. `--plan` takes the same
   swap, `--save` gives no warning, and the count of misses stays at 6. Should the report say so?

       task sensor period=100ms run=1ms priority=4 writes=x deadline=1ms
       task watchdog period=100ms run=2ms priority=3 deadline=2.999ms
       task log period=100ms run=80ms priority=2 deadline=83ms
       task motor period=100ms run=1ms priority=1 reads=x
       chain drive: sensor -> motor
       budget drive age=10ms

7. **A plan can slow a new chain by any amount, and only its `plan` row shows it.** A chain that's only
   in the new set has no limit unless it has a budget. Here the old file has a's `priority=2`, and lacks
   `brake`. `--plan --save` takes brake's age from 2ms to 100ms, and says "Still troubled: none". The saved
   file then passes against the old one, so both of the precautions in README.md miss it. Without `--plan`,
   the same swap comes with "But it slows brake". Should a plan have that line too?

       task a period=100ms run=1ms priority=0 writes=x reads=y
       task b period=100ms run=1ms priority=1 writes=y reads=x
       chain drive: a -> b
       chain brake: b -> a

8. **A chain that loses its last tasks passes as faster.** Keep only `drive` in the two example files, and
   cut the new one short after `chain drive: pedal -> torque`. The report shows both paths, but says
   "faster" and exits with 0, even with `budget drive age=5ms` in the old file. The age at the motor is
   really 12.5ms. This hides a slowdown as a renamed chain once did. Should it be trouble if a chain's
   first or last task changes?
9. **A misspelled buffer costs minutes of swaps that can't help.** Take `gen 150 20ms -i` as the old file,
   and change t1's `image` to `imgae` in the new one. After 138 s of silence, the report says that "t1
   reads no buffer that camera writes", which no priority could mend. With `--no-swaps` it takes 0.1 s.
   README.md gives such times, and you asked for every pair to be tried. May it skip them for such a chain?
