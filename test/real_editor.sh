#!/bin/sh
# Drafts signatures with a real editor process, into known issues that are behind a link.
set -eu
unset VISUAL

mkdir logs
printf 'NET-1: refused\n' > issues
ln -s issues known
printf 'connection refused\n' > logs/a
printf 'job 1: the disk is full\n' > logs/b
printf 'job 2: the disk is full\n' > logs/c
printf 'lost the lock\n' > logs/d

"$PROGRAM" label known logs > out
grep -qx '4 failures: 1 known, 3 unmatched in 2 groups' out

# This editor makes a typo, and mends it once it's been told.
cat > editor <<'END'
if grep -q '^# NOT ADDED: no failure in the group has this text: lots the lock$' "$1"; then
  sed 's/^IO-2: lots/IO-2: lost/' "$1" > edited
else
  sed 's/^TICKET: lost/IO-2: lots/' "$1" > edited
fi
cat edited > "$1"
END
EDITOR='sh editor' "$PROGRAM" draft --group 2 known logs > out
printf 'NET-1: refused\nIO-2: lost the lock\n' | diff - issues
test -L known

# While this editor is open, someone else gives the same signature to another ticket.
cat > editor <<'END'
echo 'IO-3: disk is full' > "$1"
echo 'IO-4: disk is full' >> issues
END
code=0
EDITOR='sh editor' "$PROGRAM" draft known logs 2> err || code=$?
test "$code" = 1
diff - err <<'END'
triage: drafted: IO-3: disk is full
triage: nothing was added: IO-4 already has the signature disk is full
END
printf 'NET-1: refused\nIO-2: lost the lock\nIO-4: disk is full\n' | diff - issues
