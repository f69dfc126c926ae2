#!/bin/sh
# Compares the speed of runs that should cost about the same. It goes by processor time, and takes
# the best of three, so that a busy or slow machine does as well as any.
set -eu

# Prints the milliseconds that the program takes with these arguments, and leaves its report in out.
cost() {
  for _ in 1 2 3; do
    sh -c '"$PROGRAM" "$@" > out || [ $? = 1 ] || echo failed > out; times' - "$@" | tail -n 1
    grep -q '^Troubled chains: ' out || echo failed
  done | awk -F '[ms ]' '/failed/ { exit 1 }
    { ms = ($1 + $4) * 60000 + ($2 + $5) * 1000; if (NR == 1 || ms < best) best = ms }
    END { print int(best) }'
}

# The arguments are what's compared, its cost, and the cost of which it may be three times.
expect_close() {
  echo "$1: $2 ms against $3 ms"
  [ "$2" -le $(($3 * 3 + 100)) ]
}

# Writes a camera and 1,000 tasks. The arguments are awk's formulas for task i's priority, and for
# its period and offset in microseconds.
crowd() {
  echo 'task camera period=16.667ms run=2ms priority=5000 writes=image'
  seq 1000 | awk "{
    i = \$1
    printf \"task t%d priority=%d period=%dus offset=%dus run=20us reads=image\\n\", i, $1, $2, $3
  }"
  echo 'chain view: camera -> t1'
}

# The arguments are a title, the length of the run, and then those of `crowd`.
compare_with_distinct() {
  crowd "$3" "$4" "$5" > shared
  crowd -i "$4" "$5" > distinct
  distinct=$(cost distinct distinct --for "$2" --no-swaps)
  mv out distinct_report
  shared=$(cost shared shared --for "$2" --no-swaps)
  expect_close "$1" "$shared" "$distinct"
}

compare_with_distinct 'one priority' 1000s 1 100000 0
cmp out distinct_report
compare_with_distinct 'a priority for each period' 1000s '-(i % 4)' '50000 * 2 ^ (i % 4)' 0
compare_with_distinct 'mixed periods' 1000s 1 '50000 * 2 ^ (i % 4)' 0
compare_with_distinct 'an offset for each task' 100s 1 100000 'i * 37 % 1000'
compare_with_distinct 'a period for each task' 100s 1 '100000 + i' 0
compare_with_distinct 'an overload' 20s 1 '10000 + i % 7' 'i'

# The arguments are a title, and then the program's.
compare_with_untraced() {
  title=$1
  shift
  untraced=$(cost "$@")
  mv out untraced_report
  traced=$(cost "$@" --trace)
  grep -q ' age is ' out
  grep -v -e ' age is ' -e '^    *[0-9.]*ms  ' out | cmp - untraced_report
  expect_close "$title" "$traced" "$untraced"
}

# Writes a camera with this many filters and actuators, and a chain through each pair. The second
# argument is the camera's period, and the third is the priority that the actuators lie below.
cam() {
  echo "task camera period=$2 run=2ms priority=50 writes=image"
  for i in $(seq "$1"); do
    echo "task fast$i period=1ms run=10us priority=$((200 + i))"
    echo "task filter$i period=100ms run=300us priority=$((40 - i)) offset=$((i * 3))ms" \
      "reads=image writes=b$i"
    echo "task act$i period=10ms run=50us priority=$(($3 - i)) reads=$(seq -s, -f b%g "$1")"
    for j in $(seq "$1"); do echo "chain c$i.$j: camera -> filter$i -> act$j"; done
  done
}

cam 15 16.667ms 90 > cam
compare_with_untraced '225 chains' cam cam --for 300s

# The oldest output comes from a sample that's carried for the whole run.
cam 15 1000s 90 > slow_camera
compare_with_untraced 'samples that last' slow_camera slow_camera --for 300s --no-swaps

# Every task of a long chain carries that sample over and over.
{
  echo 'task t0 period=1000s run=10us priority=0 writes=b0'
  for i in $(seq 200); do
    echo "task t$i period=10ms run=10us priority=$i reads=b$((i - 1)) writes=b$i"
  done
  for c in $(seq 5); do echo "chain c$c: $(seq -s ' -> ' -f t%g 0 200)"; done
} > long
compare_with_untraced 'long chains' long long --for 30s --no-swaps

# The rows of swaps and plans have trails too, and here their reruns are most of the cost.
cam 4 16.667ms 90 > old
cam 4 16.667ms 20 | sed 's/period=1ms/& deadline=100us/' > new
compare_with_untraced 'swaps' old new --for 50s
compare_with_untraced 'a plan' old new --for 20s --plan
