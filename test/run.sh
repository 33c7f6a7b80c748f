#!/bin/sh
# Tests the output and exit codes of the built program, $PROGRAM. It runs in an empty folder.
set -eu

# Runs a command, saves what it prints in the files out and err, and checks its exit code.
expect_exit() {
  expected_code=$1
  shift
  code=0
  "$@" > out 2> err || code=$?
  if [ "$code" != "$expected_code" ]; then
    echo "$*: expected exit code $expected_code, but got $code: $(cat err)"
    exit 1
  fi
}

expect_text() {
  grep -qF -- "$2" "$1" || { echo "expected '$2' in $1, but got: $(cat "$1")"; exit 1; }
}

cp "$(dirname "$0")/../examples/rainier.txt" site.txt
expect_exit 1 "$PROGRAM" --no-edit site.txt
expect_text out 'Cores: 3 accepted, 1 rejected, 1 incomplete'

# The editor fills the gap and comments out the rejected core.
cat > editor <<'END'
sed -e '/^RA04-4/s/?/10:55/' -e 's/^RA04-3/# &/' "$1" > edited && cat edited > "$1"
END
expect_exit 0 env VISUAL='sh editor' "$PROGRAM" site.txt
expect_text out 'Cores: 4 accepted, 0 rejected, 0 incomplete'
cmp edited site.txt

# A report that's lost isn't a success, even though every core is accepted.
if [ -w /dev/full ]; then
  expect_exit 2 sh -c '"$PROGRAM" --no-edit site.txt > /dev/full'
  expect_text err 'standard output'
fi

expect_exit 2 env VISUAL=./no-such-editor "$PROGRAM" site.txt
expect_text err "the sheet wasn't changed"
cmp edited site.txt

# An editor that's killed after saving leaves the sheet alone, and its draft is kept.
echo 'echo "# typed before the crash" >> "$1"; kill -KILL $$' > editor
expect_exit 2 env TMPDIR="$PWD" VISUAL='exec sh editor' "$PROGRAM" site.txt
expect_text err 'ended by signal 9'
expect_text "$(sed 's/.*Your edit is in //' err)" '# typed before the crash'
cmp edited site.txt

# An editor that empties its copy cancels the edit, and leaves nothing behind.
mkdir drafts
expect_exit 2 env TMPDIR="$PWD/drafts" VISUAL='truncate -s0' "$PROGRAM" site.txt
cmp edited site.txt
expect_text err 'the edit was empty'
test ! -s out
rmdir drafts

# An editor that doesn't wait is pointed out, with the folder that it would save in later.
mkdir late
echo 'dirname "$1" > folder' > editor
expect_exit 0 env TMPDIR="$PWD/late" VISUAL='sh editor' "$PROGRAM" site.txt
expect_text out 'Cores: 4 accepted, 0 rejected, 0 incomplete'
expect_text err 'code --wait'
test "$(sed 's/.*the temporary folder, //' err)" = "$(cat folder)"

# If that can't be said, the report and its exit code still stand.
if [ -w /dev/full ]; then
  expect_exit 0 env VISUAL=true sh -c '"$PROGRAM" site.txt 2> /dev/full'
  expect_text out 'Cores: 4 accepted, 0 rejected, 0 incomplete'
fi

mode_of() { ls -ld "$1" | cut -c1-10; }

expect_mode() {
  [ "$(mode_of "$1")" = "$2" ] || { echo "expected $1 to be $2, but it's $(mode_of "$1")"; exit 1; }
}

# Colleagues can read a new sheet.
echo 'cat site.txt > "$1"' > editor
(umask 002; expect_exit 0 env VISUAL='sh editor' "$PROGRAM" shared.txt)
expect_mode shared.txt -rw-rw-r--
(umask 022; expect_exit 0 env VISUAL='sh editor' "$PROGRAM" readable.txt)
expect_mode readable.txt -rw-r--r--

# Under any umask, a new sheet gets the mode of any new file, an old one keeps its own, and what's
# put in the temporary folder is private.
for mask in 000 002 007 022 027 077; do (
  umask $mask
  mkdir "umask$mask" "umask$mask/kept"
  cd "umask$mask"
  export TMPDIR="$PWD/kept" VISUAL='sh editor'

  echo 'ls -l "$1" > draft; cat ../site.txt > "$1"' > editor
  ln -s linked.txt link.txt
  expect_exit 0 "$PROGRAM" new.txt
  expect_exit 0 "$PROGRAM" link.txt
  expect_mode new.txt "$(mode_of editor)"
  expect_mode linked.txt "$(mode_of editor)"
  expect_text draft -rw-------

  echo 'echo "# more" >> "$1"' > editor
  for mode in 600 640 666 755; do
    chmod $mode new.txt
    before=$(mode_of new.txt)
    expect_exit 0 "$PROGRAM" new.txt
    expect_mode new.txt "$before"
  done

  # The editor fails, doesn't save UTF-8, or is overtaken by another change.
  for ending in 'exit 1' 'printf "\260" >> "$1"' 'echo >> new.txt'; do
    printf '%s\n' 'echo "# more" >> "$1"' "$ending" > editor
    expect_exit 2 "$PROGRAM" new.txt
    expect_mode "$(sed 's/.*Your edit is in //' err)" -rw-------
  done
) done

# The lab's list reads sheets from anywhere, and one that's lost isn't a success.
mkdir trip
{ grep = site.txt; echo 'HE-1 ? ? ? 10 plunge:5'; } > trip/he.txt
expect_exit 1 "$PROGRAM" --lab site.txt "$PWD/trip/./he.txt"
expect_text out 'site.txt,RA04-1,45.62,,sun,checked'
expect_text out "$PWD/trip/./he.txt,HE-1,24.80,5.00,chart,unchecked"
expect_exit 0 "$PROGRAM" --lab trip/he.txt
if [ -w /dev/full ]; then
  expect_exit 2 sh -c '"$PROGRAM" --lab trip/he.txt > /dev/full'
  expect_text err 'standard output'
fi

expect_exit 0 "$PROGRAM" --help
expect_text out usage
expect_text out '--decimals N'
