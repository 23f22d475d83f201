#!/bin/sh
# Tries each command of the built program, $PROGRAM. It runs in an empty folder.
set -eu

"$PROGRAM" new disc --sectors 1000
"$PROGRAM" status disc | grep -qF '1000 in all, 1 used, 999 free'

mkdir -p art/birds
head -c 100000 /dev/urandom > art/birds/puffin.tif
echo 'a seal' > art/seal.txt
"$PROGRAM" burn disc --add art 2027 | grep -qF 'session 1 took 30 sectors'
"$PROGRAM" cat disc 2027/birds/puffin.tif | cmp - art/birds/puffin.tif

mkdir art/empty
echo 'not UTF-8' > "art/$(printf 'caf\351')"
cp -R art first
"$PROGRAM" burn disc --correct art 2027 > /dev/null
echo 'a grey seal' > art/seal.txt
mv art/birds art/seabirds
"$PROGRAM" burn disc --move 2027/birds 2027/seabirds --correct art 2027 | grep -qF 'took 5 sectors'
"$PROGRAM" extract disc second 2027 --session 2
"$PROGRAM" extract disc third 2027
diff -r first second
diff -r art third

# Burns that start together take turns.
for copy in 1 2 3 4 5 6 7 8; do
  "$PROGRAM" burn disc --add art "copies/$copy" > /dev/null &
done
wait
"$PROGRAM" status disc | grep -qF 'sessions: 11,'
"$PROGRAM" extract disc copies copies
for copy in 1 2 3 4 5 6 7 8; do diff -r art "copies/$copy"; done

# A correction to the last byte of a 3 MB master is burned, and damage inside one is reported.
"$PROGRAM" new masters --sectors 2000
head -c 2999999 /dev/urandom > draft
{ cat draft; printf a; } > master
"$PROGRAM" burn masters --add master master > /dev/null
{ cat draft; printf b; } > master
"$PROGRAM" burn masters --correct master master | grep -qF 'took 739 sectors'
"$PROGRAM" cat masters master | cmp - master
dd if=/dev/zero of=masters bs=4096 seek=700 count=1 conv=notrunc 2> /dev/null
if "$PROGRAM" cat masters master --session 1 > /dev/null 2> damage; then exit 1; fi
grep -qF 'sector 700 is damaged' damage

# A file that's longer than its size says would be burned short, so it stops the session.
if [ -r /proc/version ]; then
  cp disc untouched
  if "$PROGRAM" burn disc --add /proc/version version 2> /dev/null; then exit 1; fi
  cmp disc untouched
fi

# A named pipe isn't a disc, and isn't waited for.
mkfifo pipe
code=0
timeout 20 "$PROGRAM" status pipe 2> /dev/null || code=$?
[ "$code" = 3 ]

# Runs a copy that has to exit with this code.
copy_exits() {
  code=0
  timeout 20 "$PROGRAM" copy "$2" "$3" > /dev/null 2>&1 || code=$?
  [ "$code" = "$1" ]
}

ln disc hard
ln -s disc soft
ln -s nothing dangling
copy_exits 1 disc hard
copy_exits 1 disc soft
copy_exits 1 soft hard
copy_exits 4 disc pipe  # As for a burn, it is the host that refuses this.
copy_exits 3 pipe vault
copy_exits 4 disc dangling
copy_exits 4 disc art
if [ -e vault ] || [ -e nothing ]; then exit 1; fi

# Copies to another folder keep up with burns that start at the same time.
mkdir safe
copies=
for round in 1 2 3 4 5 6 7 8; do
  "$PROGRAM" burn disc --add art "more/$round" > /dev/null &
  copy_exits 0 disc safe/vault &
  copies="$copies $!"
done
for copy in $copies; do wait "$copy"; done
wait
ln -s safe/vault vault
copy_exits 0 soft vault
cmp disc safe/vault
