#!/bin/sh
# Tries the built program, $PROGRAM, with a real editor process. It runs in an empty folder.
set -eu
unset VISUAL

mkdir logs
printf 'NET-1: refused\n' > issues
ln -s issues known
printf 'connection refused\n' > logs/a
printf 'job 1: the disk is full\n' > logs/b
printf 'job 2: the disk is full\n' > logs/c
printf 'lost the lock\n' > logs/d

"$PROGRAM" label known logs > out
grep -qx '4 failures: 1 known, 3 unmatched in 2 groups' out

# A named pipe is one failure's output, even if it's named twice.
mkfifo pipe
echo refused > pipe &
timeout 20 "$PROGRAM" label known pipe ./pipe > out
wait
grep -qx '1 failure: 1 known, 0 unmatched' out

# So is an open descriptor, as from a shell's <(command).
echo refused | "$PROGRAM" label known /dev/fd/3 /dev/fd/4 3<&0 4< logs/a > out
grep -qx '2 failures: 2 known, 0 unmatched' out

# A link is followed inside its folder. One that leads out of it, or nowhere, stops the run.
mkdir linked
echo refused > linked/a
ln -s a linked/b
"$PROGRAM" label known linked > out
grep -qx '2 failures: 2 known, 0 unmatched' out

# That link counts once, if its folder is named in two ways.
"$PROGRAM" label known linked ./linked > out
printf 'NET-1: refused\n  linked/a\n  linked/b\n\n2 failures: 2 known, 0 unmatched\n' | diff - out

for target in ../logs/a missing; do
  ln -sf "$target" linked/b
  code=0
  "$PROGRAM" label known linked > out 2> err || code=$?
  test "$code" = 2
  test ! -s out
  grep -q '^triage: linked/b: ' err
done

# A run that's also reached through a link to its folder counts once.
mkdir -p runs/7
echo refused > runs/7/a
ln -s 7 runs/latest
"$PROGRAM" label known runs/* "$PWD/runs/7/a" > out
grep -qx '1 failure: 1 known, 0 unmatched' out

# A report may come through a pipe.
report='<testsuite><error>refused</error></testsuite>'
echo "$report" | "$PROGRAM" label known /dev/fd/3 --junit 3<&0 > out
grep -qx '1 failure: 1 known, 0 unmatched' out

# Or through the descriptor of a file that has been removed.
echo "$report" > removed.xml
{ rm removed.xml; "$PROGRAM" label known /dev/fd/3 --junit > out; } 3< removed.xml
grep -qx '1 failure: 1 known, 0 unmatched' out

# Among reports, a link is followed as above. One that isn't named .xml only matters if there could
# be reports behind it.
mkdir -p reports/7
echo "$report" > reports/7/a.xml
ln -s 7/a.xml reports/b.xml
ln -s 7/a.xml reports/c.log
ln -s missing reports/d.log
"$PROGRAM" label known reports --junit > out
grep -qx '2 failures: 2 known, 0 unmatched' out

# A link to a report counts once too, however it's reached.
ln -s reports tonight
"$PROGRAM" label known reports ./reports/b.xml tonight "$PWD/reports" --junit | diff out -

# A hard link to that link is another report if it leads to another file.
cp -al reports copied
"$PROGRAM" label known reports/b.xml copied/b.xml --junit > out
grep -qx '2 failures: 2 known, 0 unmatched' out

for target in 7 ../runs; do
  ln -sfn "$target" reports/latest
  code=0
  "$PROGRAM" label known reports --junit > out 2> err || code=$?
  test "$code" = 2
  test ! -s out
  grep -q '^triage: reports/latest: ' err
done

# This editor makes a typo, and mends it once it's been told.
cat > editor <<'END'
if grep -q '^# NOT ADDED: no failure in the group has this text: lots the lock$' "$1"; then
  sed 's/^IO-2: lots/IO-2: lost/' "$1" > edited
else
  sed 's/^TICKET: lost/IO-2: lots/' "$1" > edited
fi
cat edited > "$1"
END
EDITOR='sh editor' "$PROGRAM" draft --group 2 known logs > out
printf 'NET-1: refused\nIO-2: lost the lock\n' | diff - issues
test -L known

# While this editor is open, someone else gives the same signature to another ticket.
cat > editor <<'END'
echo 'IO-3: disk is full' > "$1"
echo 'IO-4: disk is full' >> issues
END
code=0
EDITOR='sh editor' "$PROGRAM" draft known logs 2> err || code=$?
test "$code" = 1
diff - err <<'END'
triage: drafted: IO-3: disk is full
triage: nothing was added: IO-4 already has the signature disk is full
END
printf 'NET-1: refused\nIO-2: lost the lock\nIO-4: disk is full\n' | diff - issues
