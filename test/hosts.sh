#!/bin/sh
# Builds the library and its C callers, and runs them. It runs in the package's folder.
set -eu

stet build --lib c pacer.stet -o dist/c
for program in replay test_pacer; do
  cc -std=gnu11 -O2 -Wall -Wextra -Werror -iquote dist/c "hosts/c/$program.c" dist/c/libpacer.a \
    -pthread -o "dist/$program"
done

dist/test_pacer

dist/replay < hosts/c/briefing.feed > dist/briefing.captions 2> dist/briefing.log
diff hosts/c/briefing.captions dist/briefing.captions
echo "line 28: the word has already been released" | diff - dist/briefing.log

printf '%s\n' "0 say 0 1 en Stay home" "1500 say 1500 1 en . Do not drink" \
  "1700 say 1700 1 en the water." "1800 fix 2 1 en . Do not boil" |
  dist/replay > dist/late.captions 2> dist/late.log
printf '%s\n' "1.00 to 2.50 s, 1.00 s behind" "  1| Stay home" \
  "2.76 to 4.26 s, 1.26 s behind" "  1| Do not boil the water." | diff - dist/late.captions
printf 'line %s: punctuation with no waiting word was left out\n' 2 4 | diff - dist/late.log

# A refused `say` takes no id, so id 2 is the "um".
printf '%s\n' "0 say 0 1 en Stay" "1500 say 1500 1 en ." "1600 say 1600 1 en um" \
  "1600 say 1600 1 en home" "1600 cut 2" | dist/replay > dist/ids.captions 2> dist/ids.log
printf '%s\n' "1.00 to 2.50 s, 1.00 s behind" "  1| Stay" \
  "2.60 to 4.10 s, 1.00 s behind" "  1| home" | diff - dist/ids.captions
echo "line 2: a closing mark has no waiting word to join" | diff - dist/ids.log

printf '%s\n' "0 name 1 en Minister" "0 name 1 fr Ministre" "0 say 0 1 en Good morning." \
  "3000 say 3000 1 fr Bonjour." > dist/named.feed
dist/replay --labels < dist/named.feed > dist/named.captions
printf '%s\n' "1.00 to 2.73 s, 1.00 s behind" "  1| >> Minister: Good morning." \
  "4.00 to 5.50 s, 1.00 s behind" "  1| Bonjour." | diff - dist/named.captions
dist/replay < dist/named.feed > dist/named.captions
printf '%s\n' "1.00 to 2.50 s, 1.00 s behind" "  1| Good morning." \
  "4.00 to 5.50 s, 1.00 s behind" "  1| Bonjour." | diff - dist/named.captions

# A name is refused and then taken away, each in its turn.
printf '%s\n' "0 name 1 en Roy" "0 say 0 1 en Wait." "500 name 1 en Minister of Emergency Management" \
  "5000 name 1 en" "11500 say 11500 1 en Ready." |
  dist/replay --labels > dist/renamed.captions 2> dist/renamed.log
printf '%s\n' "1.00 to 2.50 s, 1.00 s behind" "  1| >> Roy: Wait." \
  "12.52 to 14.02 s, 1.02 s behind" "  1| >> Ready." | diff - dist/renamed.captions
echo "line 3: the name's label would be wider than a line" | diff - dist/renamed.log

status=0
dist/replay --label < dist/named.feed > dist/usage.log 2>&1 || status=$?
echo "usage: replay [--labels] < FEED" | diff - dist/usage.log
[ "$status" = 2 ]

# Replays three words with the line $1 after the first, and expects just that line to be refused.
expect_skipped() {
  status=0
  printf '%s\n' "0 say 0 1 en Stay" "$1" "300 say 200 1 en at" "600 say 500 1 en home" |
    dist/replay > dist/damaged.captions 2> dist/damaged.log || status=$?
  printf '%s\n' "1.60 to 3.10 s, 1.60 s behind" "  1| Stay at home" | diff - dist/damaged.captions &&
    echo "line 2: expected say, fix, cut or name, with its fields" | diff - dist/damaged.log &&
    [ "$status" = 1 ] || { echo "this line wasn't skipped: $1"; exit 1; }
}

expect_skipped "100 cut 1O"
expect_skipped "5000 people"
expect_skipped "5000 cut 1 2"
expect_skipped "5000 say 0 1 en"
expect_skipped "5000 fix 1 1 en"

# Each field of each kind of line is damaged in turn, and then the line is cut off before it.
for fields in "5000 say 0 1 en" "5000 fix 1 1 en" "5000 cut 1" "5000 name 1 en"; do
  front=""
  set -- $fields
  while [ $# -gt 0 ]; do
    field=$1
    shift
    expect_skipped "$front${field}x $*"
    expect_skipped "$front$field-1 $*"
    [ $# = 0 ] || expect_skipped "$front$field$*"
    [ -z "$front" ] || expect_skipped "$front"
    front="$front$field "
  done
done
