#!/bin/sh
# Fills a disc of the default size to its last sector, with one long file and many small ones.
set -eu

mkdir many
for issue in $(seq 1 20); do
  mkdir "many/$issue"
  seq "$issue" $((issue + 999)) | split -l 1 -a 3 - "many/$issue/stamp-"
done

"$PROGRAM" new disc
"$PROGRAM" burn disc --add many issues > /dev/null

# Among 20,000 files, a correction still takes just its data and three sectors of table.
echo retouched > retouched
"$PROGRAM" burn disc --correct retouched issues/7/stamp-abc | grep -qF 'took 4 sectors'

# The rest of the disc is a file, a sector for the root directory and three for the table.
free=$("$PROGRAM" status disc | sed -n 's/.* \([0-9]*\) free/\1/p')
head -c $(((free - 4) * 4080)) /dev/urandom > sheet
printf x >> sheet
if "$PROGRAM" burn disc --add sheet sheet 2> refusal; then exit 1; fi
grep -qF 'the session needs' refusal
truncate -s -1 sheet
"$PROGRAM" burn disc --add sheet sheet | grep -q 'leaving 0$'
"$PROGRAM" status disc | grep -qF 'sessions: 3, found in 2 reads'
"$PROGRAM" cat disc sheet | cmp - sheet
"$PROGRAM" extract disc first issues --session 1
diff -r many first

# The full disc is copied, and the next copy compares all of it.
rm sheet
timeout 60 "$PROGRAM" copy disc vault | grep -qxF 'copied 174,999 sectors, leaving 0'
timeout 60 "$PROGRAM" copy disc vault | grep -qxF 'copied 0 sectors, leaving 0'
cmp disc vault

# That session outlives its closing sector. Without the spare too, it's passed over in one more read.
truncate -s -4096 disc
"$PROGRAM" status disc | grep -qF 'sessions: 3, found in 2 reads'
truncate -s -4096 disc
"$PROGRAM" status disc | grep -qF 'sessions: 2, found in 3 reads'
