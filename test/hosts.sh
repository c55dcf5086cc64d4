#!/bin/sh
# Builds the library and its C callers, and runs them. It runs in the package's folder.
set -eu

stet build --lib c pacer.stet -o dist/c
for program in replay test_pacer; do
  cc -std=gnu11 -O2 -Wall -Wextra -Werror -iquote dist/c "hosts/c/$program.c" dist/c/libpacer.a \
    -pthread -o "dist/$program"
done

dist/test_pacer

dist/replay < hosts/c/briefing.feed > dist/briefing.captions 2> dist/briefing.log
diff hosts/c/briefing.captions dist/briefing.captions
echo "line 28: the word has already been released" | diff - dist/briefing.log
