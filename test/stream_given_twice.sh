#!/bin/sh
# A pipe or a file can't be given twice, under any name.
set -eu
. "$(dirname "$0")/helpers.sh"

printf 'x,y,site\n0,0,1\n1,0,1\n1,0,2\n' > map
mkfifo one two
echo site,touchdown,x,y,bin > file
ln -s one link
ln file hard
for streams in 'one two link' 'file two hard'; do
  expect_exit 2 timeout 30 "$PROGRAM" --contact 8 --out twice map $streams 2> err
  grep -qx "touchdown-merge: ${streams##* }: this stream was given twice" err
done
