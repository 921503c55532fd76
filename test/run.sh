#!/bin/sh
# Tries the built program, $PROGRAM, with real files and child processes. It runs in an empty folder.
set -eu

# Runs a command, saves what it prints in the files out and err, and checks its exit code.
expect_exit() {
  expected_code=$1
  shift
  code=0
  "$@" < /dev/null > out 2> err || code=$?
  if [ "$code" != "$expected_code" ]; then
    echo "$*: expected exit code $expected_code, but got $code: $(cat err)"
    exit 1
  fi
}

expect_text() {
  grep -qF -- "$2" "$1" || { echo "expected '$2' in $1, but got: $(cat "$1")"; exit 1; }
}

export HOME="$PWD/home"
unset VISUAL XDG_STATE_HOME
mkdir home 'shared folder'
file='shared folder/choir.txt'
printf 'title: Ave verum\ncomposer: Bird\n' > "$file"

# A save replaces the file with a new one that has the same permissions, and leaves nothing else.
chmod 660 "$file"
ln "$file" earlier
expect_exit 0 env EDITOR='sed -i s/Bird/Byrd/' "$PROGRAM" "$file"
expect_text "$file" 'composer: Byrd'
expect_text earlier 'composer: Bird'
[ "$(stat -c %a "$file")" = 660 ]
[ "$(ls -A 'shared folder')" = choir.txt ]
[ "$(stat -c %a home/.local/state/repertoire)" = 700 ]

# A link to the file stays a link, and VISUAL comes before EDITOR.
ln -s "$file" link
expect_exit 0 env VISUAL='LANG=C sed -i s/verum/Maria/' EDITOR=false "$PROGRAM" link
[ -L link ]
expect_text "$file" 'title: Ave Maria'

# A link that's pointed elsewhere during the edit doesn't take the save along, whatever the name.
odd=$(printf 'caf\351.txt')
printf 'title: Gloria\nid: a\n' | tee "$odd" > other.txt
ln -s "$odd" current
expect_exit 0 env EDITOR='ln -sf other.txt current && sed -i s/Gloria/Credo/' "$PROGRAM" current
expect_text "$odd" 'title: Credo'
expect_text current 'title: Gloria'

# A draft is offered back from any working folder, even if XDG_STATE_HOME isn't a full path.
printf 'title: Mass\n' > mass.txt
expect_exit 1 env XDG_STATE_HOME='~/state' EDITOR='f() { sed -i s/Mass/Missa/ "$1"; false; }; f' \
  "$PROGRAM" mass.txt
(
  cd home
  expect_exit 1 env XDG_STATE_HOME='~/state' EDITOR=true "$PROGRAM" ../mass.txt
  expect_text err 'changed Missa (title)'
)

# That draft is only offered for another file once its own is gone. The limits have to let it look.
cp mass.txt library.txt
expect_exit 0 env EDITOR='sed -i /^title/ashelf:1' "$PROGRAM" library.txt
expect_text err 'You also have an unfinished draft'
rm mass.txt
expect_exit 2 "$PROGRAM" mass.txt
expect_text err /repertoire.txt
echo s | "$PROGRAM" library.txt 2> err
expect_text err 'Its file is gone'
expect_text library.txt 'title: Missa'

# Work that's saved beside a draft outlasts it, whatever its name. Emacs's lock is a broken link.
cat > save_as.sh <<'END'
cd "$(dirname "$1")"
cp "$1" "$(printf 'caf\351.txt')"
ln -s nowhere '.#repertoire.txt'
sed -i s/Credo/Sanctus/ "$1"
END
expect_exit 0 env XDG_STATE_HOME="$PWD/state" EDITOR='sh save_as.sh' "$PROGRAM" "$odd"
expect_text err /caf
find state -exec touch -h -d '40 days ago' {} +
expect_exit 0 env XDG_STATE_HOME="$PWD/state" EDITOR='sed -i s/Sanctus/Credo/' "$PROGRAM" "$odd"
expect_text err /caf
[ "$(ls -A "$(dirname state/repertoire/*/caf*)")" = "$odd" ]

expect_exit 2 "$PROGRAM" missing
expect_text err 'no such file or folder'

mkfifo pipe
expect_exit 2 env EDITOR=true timeout 30 "$PROGRAM" pipe

expect_exit 2 env EDITOR=no-such-editor "$PROGRAM" link
expect_text err 'Set VISUAL or EDITOR'

expect_exit 0 "$PROGRAM" --help
expect_text out usage
