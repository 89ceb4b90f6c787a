#!/bin/sh
# Others can read the reports, as the umask allows.
set -eu

umask 022
printf 'x,y,site\n0,0,1\n' > map
printf 'site,touchdown,x,y,bin\n1,1,0,0,1\n' > stream
"$PROGRAM" --contact 8 --out merged map stream
[ "$(stat -c %a merged merged/map.csv | tr '\n' ' ')" = '755 644 ' ]
