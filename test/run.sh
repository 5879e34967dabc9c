#!/bin/sh
# Plays the built game, $PROGRAM: one whole game, and then some very long ones.
set -eu

tr ',' '\n' > moves <<END
home field,call field,call field,call wheat,call well,help corrigan
lend spade brandt,call hay,lend saw fairley,call hay,help dunmore,help eklund
call wheat,call wheat,home barn,call barn,lend saw ashby,help brandt
help garner,call well,home well,home house,help corrigan,help dunmore
call barn,help garner,call house,home ladder,lend ladder eklund,call house
help brandt,call barn,help corrigan,help eklund,lend saw dunmore,lend spade garner
help eklund,lend ladder garner,help brandt,help dunmore,help fairley,lend ladder dunmore
lend saw brandt,help ashby,help eklund,help holt,call barn,lend saw holt
call house,home house
END

"$PROGRAM" --seed 1 < moves > first
grep -q 'Your farm is finished. It took 50 weeks' first

# The same seed and commands give the same game.
"$PROGRAM" --seed 1 < moves > second
cmp first second

# A thousand years of resting, and then the whole diary.
{ yes rest | head -n 20000; echo 'diary all'; } | "$PROGRAM" --seed 2 > long
grep -q '^Week 20000, winter of year 1000' long

# In all that time, no host misses a household in a week when the board shows its fever.
tr -s ' \n' ' ' < long | sed 's/== Week /\n/g; s/ Week 1, spring of year 1 .*//' | awk '
  match($0, /The [A-Za-z]+: a fever/) {
    fevers++
    name = substr($0, RSTART + 4, RLENGTH - 13)
    if ($0 ~ "noticed that [^.]*" name "[^.]* stayed away") blamed++
  }
  END { exit blamed > 0 || fevers < 1000 }'

# A hundred years of booking the well and calling it off, a week later or at once.
awk 'BEGIN { for (week = 1; week <= 2000; week++)
  printf "cancel well\nbook well %d mon\ncancel well\nbook well %d sat\nhelp garner\n", week + 4, week + 1
  print "diary all" }' | "$PROGRAM" --seed 2 > fickle
grep -q '^Week 2000, winter of year 100' fickle
grep -q '^You called off Sat of week 1990, ' fickle

# Bytes that aren't text, and a line of a megabyte, are only mistakes.
{ printf 'call \377\376\n'; head -c 1000000 /dev/zero | tr '\0' x; printf '\nrest'; } | "$PROGRAM" > odd
grep -q '== Week 2,' odd
