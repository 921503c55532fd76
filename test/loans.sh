#!/bin/sh
# Tries the loan commands with real processes, and on a large file.
set -eu
pieces=${PIECES:-20000}
export HOME="$PWD/home" EDITOR=false
unset VISUAL XDG_STATE_HOME
mkdir shared
file=shared/choir.txt

# Twelve singers ask for five copies at once.
printf 'title: Ave verum\ncomposer: Mozart\ncopies: 5\nid: m\n' > $file
chmod 660 $file
for n in $(seq 12); do
  (
    code=0
    "$PROGRAM" $file --lend m --to "Singer $n" > /dev/null 2>&1 || code=$?
    echo "$code borrowed: Singer $n, 1 copy" > "result$n"
  ) &
done
wait
[ "$(cat result* | grep -c '^0 ')" = 5 ]
[ "$(cat result* | grep -c '^2 ')" = 7 ]
sed -n 's/^0 //p' result* | sort > expected
grep '^borrowed' $file | sort | cmp - expected
[ "$(stat -c %a $file)" = 660 ]

# Listing writes nothing. Root could write here anyway, so this compares the times too.
chmod 444 $file
chmod 555 shared
before=$(stat -c '%i %y %z' shared $file)
"$PROGRAM" $file --loans > out
[ "$(stat -c '%i %y %z' shared $file)" = "$before" ]
chmod 755 shared
[ "$(head -n 1 out)" = 'Ave verum (Mozart): 5 out, 0 on the shelf' ]
[ ! -e home ]

# There are many pieces, and one of them has as many borrowers. It's lent while an editor is open.
seq "$pieces" | awk '{ printf "title: Piece %d\ncopies: 40\nborrowed: Ann, 2\n\n", $1 }' > large.txt
echo 'title: Messiah' >> large.txt
seq "$pieces" | sed 's/.*/borrowed: Singer &, 1/' >> large.txt
cat > editor.sh <<'END'
"$PROGRAM" large.txt --lend messiah --to Ann > /dev/null && sed -i 's/Singer 7, 1/Singer 7, 3/' "$1"
END
EDITOR='sh editor.sh' "$PROGRAM" large.txt < /dev/null
"$PROGRAM" large.txt --loans > out
grep -qx "Messiah: $((pieces + 3)) out" out
[ "$("$PROGRAM" large.txt --loans --to ann | wc -l)" = $((pieces + 1)) ]

# Two librarians respell every one of those loans, in different ways.
cat > editor.sh <<'END'
sed -i 's/: Ann,/: Annie,/; s/: Singer/: Alto/' large.txt
sed -i 's/: Ann,/: Anne,/; s/: Singer/: Bass/' "$1"
END
code=0
EDITOR='sh editor.sh' "$PROGRAM" large.txt < /dev/null 2> err || code=$?
[ "$code" = 1 ]
draft=$(sed -n "s/.*It's at //p" err)
[ "$(grep -c '^<<<<<<<' "$draft")" = $((pieces * 4 + 2)) ]
[ "$(grep -c '^#|   "' "$draft")" = $((pieces * 2 + 1)) ]
