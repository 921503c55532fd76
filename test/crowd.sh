#!/bin/sh
# Eight librarians save one large file at the same moment, and one of them has reversed its order.
set -eu
pieces=${PIECES:-20000}
librarians='1 2 3 4 5 6 7 8'
unset VISUAL XDG_STATE_HOME

seq "$pieces" | awk '{ printf "title: Piece %d\ncomposer: Anon\ncopies: 40\n\n", $1 }' > choir.txt
mkdir ready

# Each editor adds a field to every piece, and exits once all the others are ready to.
cat > editor.sh <<'END'
set -eu
sed -i "s/^copies: 40$/&\nchecked $1: yes/" "$2"
if [ "$1" = 1 ]; then
  awk -v RS= '{ all[NR] = $0 } END { for (i = NR; i > 0; i--) print all[i] "\n" }' "$2" > "$2.new"
  mv "$2.new" "$2"
fi
touch "ready/$1"
for tick in $(seq 600); do
  if [ "$(ls ready | wc -l)" = 8 ]; then exit 0; fi
  sleep 0.1
done
exit 1
END

pids=
for n in $librarians; do
  HOME="$PWD/home$n" EDITOR="sh editor.sh $n" "$PROGRAM" choir.txt < /dev/null 2> "log$n" &
  pids="$pids $!"
done
failed=no
for pid in $pids; do wait "$pid" || failed=yes; done
[ "$failed" = no ] || { cat log*; exit 1; }

for n in $librarians; do [ "$(grep -c "^checked $n: yes$" choir.txt)" = "$pieces" ]; done
[ "$(grep -c '^id: ' choir.txt)" = "$pieces" ]
seq "$pieces" -1 1 > expected
sed -n 's/^title: Piece //p' choir.txt | cmp - expected
