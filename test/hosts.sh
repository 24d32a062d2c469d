#!/bin/sh
# Builds the library for C, and runs the C programs' tests. It runs in the package's folder.
set -eu

stet build --lib c atoll.stet -o dist/c

compile() {
  cc -O2 -Wall -Wextra -Werror -iquote dist/c "hosts/c/$1.c" dist/c/atoll_rt.c dist/c/libatoll.a \
    -pthread -o "dist/$1"
}

compile api_test
dist/api_test

compile console
for drill in drills/*.txt; do
  dist/console < "$drill" > dist/printed
  diff "${drill%.txt}.expected" dist/printed
done

sh hosts/c/console_test.sh

for line in 'dance' 'speed big fast' 'speed big nan' 'wait -1' 'start big small' 'ack big' \
  'delay' 'delay -1' 'delay soon'; do
  status=0
  echo "$line" | dist/console 2> /dev/null || status=$?
  [ "$status" = 2 ]
done

# A drill that can't be read, or whose output can't be written, mustn't pass for one that ran.
status=0
dist/console < drills 2> /dev/null || status=$?
[ "$status" = 1 ]

status=0
dist/console < drills/morning.txt >&- 2> /dev/null || status=$?
[ "$status" = 1 ]
