#!/bin/sh
# Runs the built program on a controller of a real size, and on long runs.
set -eu

# Writes tasks with a car's usual periods, from 1ms to 1s, and a chain of five for every five tasks.
# The arguments are the processor's load, in thousandths, and the number of tasks, which is 120 if
# it's left out.
task_set() {
  awk -v load="$1" -v n="${2:-120}" 'BEGIN {
    split("1 2 5 10 20 50 100 200 1000", periods)
    for (i = 0; i < n; i++) {
      period = periods[1 + int(i * 9 / n)]
      printf "task t%d period=%dms run=%dus priority=%d writes=b%d reads=b%d\n",
        i, period, period * load / n, n - i, i, (i + n - 17) % n
    }
    for (c = 0; c < n / 5; c++) {
      printf "chain c%d: t%d", c, c * 5
      for (k = 1; k < 5; k++) printf " -> t%d", (c * 5 + 17 * k) % n
      print ""
    }
  }'
}

task_set 600 > old
task_set 720 > new

# This tries all 7,140 swaps.
code=0
"$PROGRAM" old new --trace --save tuned > report || code=$?
[ "$code" = 1 ]
grep -q '^new: load 72.0%, no deadline missed$' report
[ "$(grep -c '^chain ' report)" = 24 ]

# Making the changes in the Saved line by hand has to give the saved file.
awk '/^Saved / { gsub(/[,.]/, ""); for (i = 3; i < NF; i += 4) to[$i] = $(i + 3) }
  /^task / { if ($2 in to) sub(/priority=[0-9]+/, "priority=" to[$2]) }
  FILENAME == "new"' report new | cmp - tuned
grep -q '^Saved tuned: t' report

# The saved set misses no deadline, and any chain that's troubled in it was said to be slowed.
"$PROGRAM" new tuned --no-swaps > rerun || [ $? = 1 ]
grep -q '^new: load 72.0%, no deadline missed$' rerun
for chain in $(sed -n 's/^Troubled chains: //p' rerun | tr -d ,); do
  [ "$chain" = none ] || grep -q "^  But it slows $chain: " report
done

# Make the first recommended swap by hand. It has to give the ages that were promised, with no miss.
set -- $(awk '/^chain /{ chain = $2 } /^  swap  /{ row = $2 " " $3 " " $4 }
  /^  Swap /{ gsub(/[()]|\. /, " "); print chain, $5, $6, $8, $9, row; exit }' report)
sed -e "/^task $2 /s/priority=$3/priority=$5/" -e "/^task $4 /s/priority=$5/priority=$3/" new > swapped
"$PROGRAM" new swapped --no-swaps > rerun || [ $? = 1 ]
grep -q '^new: load 72.0%, no deadline missed$' rerun
grep -A4 "^chain $1 faster" rerun | grep -q "^  new  *$6  *$7  *$8 "

# Follow a long plan by hand. It has to give the saved file, and the rows and the troubled chains
# that were promised.
task_set 600 60 > old60
task_set 720 60 > new60
echo 'budget c0 age=10s reaction=10s' >> old60
code=0
"$PROGRAM" old60 new60 --plan --save saved > plan || code=$?
[ "$code" = 1 ]
grep -q '^chain c0: slower, within budget$' plan
grep -q '^  5\. Swap ' plan
awk '/^  [0-9]+\. Swap /{ gsub(/[()]|\.$/, ""); to[$6] = $10; to[$9] = $7 }
  /^task / { if ($2 in to) sub(/priority=[0-9]+/, "priority=" to[$2]); print }
  FILENAME == "new60" && /^chain /' plan new60 > followed
cmp followed saved
"$PROGRAM" old60 followed --no-swaps > rerun || [ $? = 1 ]
grep -q '^new: load 72.0%, no deadline missed$' rerun
rows() { awk -v label="$1" '$1 == label { $1 = ""; print }' "$2"; }
[ "$(rows plan plan | wc -l)" = 12 ]
[ "$(rows plan plan)" = "$(rows new rerun)" ]
[ "$(sed -n 's/^  Still troubled: //p' plan)" = "$(sed -n 's/^Troubled chains: //p' rerun)" ]

# Ten minutes of driving, with 15 million jobs in each set, has the same ages as the default run.
"$PROGRAM" old old > short
"$PROGRAM" old old --for 600s > long
ages() { awk '/^  (old|new)  /{ print $2, $3, $4 }' "$1"; }
[ "$(ages long | wc -l)" = 48 ]
[ "$(ages short)" = "$(ages long)" ]

# A default run may have exactly 100 million jobs in each set. With 1us more, only --for runs it.
busy_set() { printf 'task a period=10us run=1us priority=1 deadline=%s\nchain c: a\n' "$1"; }
busy_set 999.99996s > most
"$PROGRAM" most most > report
grep -q '^  new .* 0 of 100000000$' report

busy_set 999.999961s > over
code=0
"$PROGRAM" over over > report 2> err || code=$?
[ "$code" = 2 ]
[ ! -s report ]
grep -q ' 1000000.001ms, .* --for$' err
"$PROGRAM" over over --for 1000000.001ms > report
grep -q '^  new .* 0 of 100000001$' report
