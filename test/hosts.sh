#!/bin/sh
# Builds the library for C, and runs each C program's tests. It runs in the package's folder.
set -eu

stet build --lib c atoll.stet -o dist/c

compile() {
  cc -O2 -Wall -Wextra -Werror -iquote dist/c "hosts/c/$1.c" dist/c/atoll_rt.c dist/c/libatoll.a \
    -pthread -o "dist/$1"
}

compile api_test
dist/api_test

compile console
sh hosts/c/console_test.sh

sh hosts/c/readme_test.sh
