#!/bin/sh
# Plays whole games with the built program, $PROGRAM, in an empty folder.
set -eu

escape=$(printf '\033')

# The parts come in order, and the same ride names the same cheat whoever is accused.
echo ada | "$PROGRAM" --ride 4294967295 > plain
grep -oE '^ (The [a-z -]*[a-z]( {2}|$)|One kilometer|Frames spent)' plain | sed 's/ *$//' | uniq > parts
printf ' %s\n' 'The ride' 'One kilometer' 'The verdict' 'The replay' 'Frames spent' \
  'The last kilometer' 'The prize-giving' | diff - parts
cheat=$(sed -n 's/^ It was \([A-Za-z]*\)\..*/\1/p' plain)
echo "$cheat" | "$PROGRAM" --ride 4294967295 --color always > color
grep -q "Quite right. $cheat" color

# README.md's example prints what it shows.
echo Eli | "$PROGRAM" --ride 7 | grep -A 11 'One kilometer' > example
diff - example <<'END'
 One kilometer to go

        Ada●        Bas●        Cor●        Dot●        Eli●        Fay●
        _\<,        _\<,        _\<,        _\<,        _\<,        _\<,
       (_)(_)      (_)(_)      (_)(_)      (_)(_)      (_)(_)      (_)(_)
       yellow      green       purple       blue       black        pink

 Who skipped their turn? Type a name or a color.
 The verdict

 Quite right. Eli is shocked, and not at all out of breath.
 It was Eli. Here is the same ride again, with Eli in vermilion.
END

# It prints whole lines. The only escapes set colors, and a pipe gets none unless it asks.
test "$(grep -c "$escape" plain)" = 0
test "$(sed "s/$escape\[[0-9;]*m//g" color | grep -c "$escape")" = 0

# A very long line of nonsense is just asked for again.
{ head -c 20000000 /dev/zero | tr '\0' '\377'; echo; echo "$cheat"; } \
  | "$PROGRAM" --ride 4294967295 > long
grep -q 'Type just one name or color' long
grep -q 'Quite right' long

# So is one whose only stray word is its last.
{ yes "$cheat" | head -n 5000000 | tr '\n' ' '; echo not; } | "$PROGRAM" --ride 4294967295 > long
grep -q 'You name nobody' long

# So is one that only repeats a name that's on two jerseys.
{ yes Eli | head -n 5000000 | tr '\n' ' '; echo; echo green; } \
  | "$PROGRAM" --ride 4 --names Jo,Elias > long
grep -q 'More than one jersey reads "Eli"' long
grep -q 'Quite right' long

code=0
"$PROGRAM" --ride 4294967296 2> err || code=$?
test "$code" = 2

# Input that can't be read is an error, and isn't taken for naming nobody.
code=0
"$PROGRAM" --ride 7 < . > unread 2> err || code=$?
test "$code" = 1
grep -q 'standard input' err
test "$(grep -c 'It was' unread)" = 0

# So is output that can't be written.
if [ -w /dev/full ]; then
  code=0
  "$PROGRAM" --ride 7 < /dev/null > /dev/full 2> err || code=$?
  test "$code" = 1
  grep -q 'standard output' err
fi

# A whole tour's parts come in order. Lines that were typed early wait, even in a file.
printf '%s\n' again ada replay next ada next ada next > answers
"$PROGRAM" --tour --ride 4294967295 < answers > tour
grep -oE '^ (Tour|The [a-z -]*[a-z]( {2}|$)|One kilometer|Frames spent)' tour | sed 's/ *$//' | uniq > parts
printf ' %s\n' Tour 'The ride' 'One kilometer' 'The ride' 'One kilometer' 'The verdict' \
  'The replay' 'Frames spent' 'The verdict' \
  Tour 'The ride' 'One kilometer' 'The verdict' \
  Tour 'The ride' 'One kilometer' 'The verdict' \
  'The last kilometer' 'The prize-giving' 'The standings' | diff - parts

# The longest names change nothing in it but the names and the closing line.
names=Adaxxxxx,Basxxxxx,Corxxxxx,Dotxxxxx,Elixxxxx,Fayxxxxx
sed 's/ada/yellow/' answers | "$PROGRAM" --tour --ride 4294967295 --names "$names" > named
test "$(tail -n 1 named)" = " $names"
{ sed '$d' tour; echo "$(tail -n 1 tour) --names"; } > expected
sed '$d; s/xxxxx//g' named | diff - expected

# A very long line at the choice is forgotten.
{ echo "$cheat"; yes next | head -n 4000000 | tr '\n' ' '; echo; echo stop; } \
  | "$PROGRAM" --tour --ride 4294967295 > long
grep -q 'Stage 2: not ridden' long
grep -q 'Total: 2 of 12' long

# Input that can't be read isn't taken for the end of a tour.
code=0
"$PROGRAM" --tour --ride 7 < . > unread 2> err || code=$?
test "$code" = 1
test "$(grep -cE 'It was|Total' unread)" = 0
