#!/bin/sh
# Reads outputs and reports from pipes and open descriptors.
set -eu

echo 'NET-1: refused' > known
echo 'connection refused' > output

# A named pipe is one failure's output, even if it's named twice.
mkfifo pipe
echo refused > pipe &
timeout 20 "$PROGRAM" label known pipe ./pipe > out
wait
grep -qx '1 failure: 1 known, 0 unmatched' out

# So is an open descriptor, as from a shell's <(command).
echo refused | "$PROGRAM" label known /dev/fd/3 /dev/fd/4 3<&0 4< output > out
grep -qx '2 failures: 2 known, 0 unmatched' out

# A report may come through a pipe.
report='<testsuite><error>refused</error></testsuite>'
echo "$report" | "$PROGRAM" label known /dev/fd/3 --junit 3<&0 > out
grep -qx '1 failure: 1 known, 0 unmatched' out

# Or through the descriptor of a file that has been removed.
echo "$report" > removed.xml
{ rm removed.xml; "$PROGRAM" label known /dev/fd/3 --junit > out; } 3< removed.xml
grep -qx '1 failure: 1 known, 0 unmatched' out
