#!/bin/sh
# Runs the built program, $PROGRAM, on classes of a real size. It starts in an empty folder.
set -eu
. "$(dirname "$0")/checks.sh"

# These sizes have to finish within ten seconds, without giving up.
check_class ab 1000 a,b 801 10
check_class a 1000 a,b 801 10
check_class abcd 100 a,b,c,d 81 10
check_class abcde 40 a,b,c,d,e 29 10

check_class aab 10000 a,b 8001
check_class a 200 a,b,c 161
check_class aaabbcd 1000 a,b,c,d 801
check_class aabcdef 40 a,b,c,d,e,f 31

# A poll with this many options reaches the default limit, and has to stop there.
answers abcdefghijklmnopqrstuvwxyz 30 > in
code=0
"$PROGRAM" --options a,b,c,d,e,f,g,h,i,j,k,l,m,n,o,p,q,r,s,t,u,v,w,x,y,z in > out 2> err || code=$?
[ "$code" = 3 ]
grep -q '^ *30 *withheld: there are too many possible counts to check$' out
