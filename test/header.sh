#!/bin/sh
# Makes the release that README.md describes, and checks that its header bears out what README.md
# says is proved. It runs in the package's folder.
set -eu

stet release pacer.stet --lib c -o dist/release

awk '
  function fail(why) { print "pacer.h:" NR ": " why; failed = 1 }

  /^\/\/ Claims / { is_proved = /^\/\/ Claims proved/ }
  /^\/\/ - `/ {
    if (is_proved) proved = proved $0
    else if (!/^\/\/ - `every method /) fail("this claim is not proved")
  }

  /^static inline .*\(pacer_Pacer \*self/ {
    editing_calls++
    if (proved !~ /keeps_settings/) fail("this call is not proved to keep the settings")
    if (!/_poll\(/ && proved !~ /releases_nothing/) fail("this call is not proved to release nothing")
  }
  !/^\/\// { proved = "" }

  END {
    if (editing_calls < 5) fail("push, correct, remove, name_speaker and poll were not all found")
    exit failed
  }
' dist/release/pacer.h
