# Checks that README.md's examples print what it says. test/hosts.sh builds dist/c, and then runs this.
set -eu

sed -n '/^```c$/,/^```$/p' README.md | grep -v '^```' > dist/example.c
cc -O2 -Wall -Wextra -Werror -iquote dist/c dist/example.c dist/c/atoll_rt.c dist/c/libatoll.a \
  -pthread -o dist/example
printed=$(dist/example)
grep -qF "It prints \`$printed\`." README.md

sed -n 's/^    \( *[0-9.]* s  \)/\1/p' README.md > dist/excerpt
grep -xFf dist/excerpt drills/morning.expected | diff dist/excerpt -
[ -s dist/excerpt ]
