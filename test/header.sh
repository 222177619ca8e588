#!/bin/sh
# Checks that the header of a release agrees with README.md about what's proved.
set -eu

work=$(mktemp -d)
trap 'rm -rf "$work"' EXIT

stet release classcast.stet --lib c --no-tests -o "$work" >"$work/log" 2>&1 || {
  cat "$work/log"
  exit 1
}

grep -q "^// Claims proved" "$work/classcast.h"
if grep -A1 "^// Claims .*not proved" "$work/classcast.h"; then
  echo "FAILED: the header lists a claim as not proved"
  exit 1
fi

# The header calls any `claim every method` unproved, so each call that changes a handle states the
# rules itself. This stands in for that claim's check of the calls that are added later.
editors=$(sed -nE 's/^static inline .* classcast_((Sender|Receiver)_[a-z_]+)\(.*/\1 &/p' \
  "$work/classcast.h" | grep -v '(const classcast_[A-Za-z]* \*self' | cut -d' ' -f1 | sort -u | paste -sd" ")
expected="Receiver_hear Receiver_mark_saved Receiver_new Receiver_new_combining Receiver_next"
expected="$expected Receiver_rebuild"
expected="$expected Sender_hear Sender_new Sender_new_combining Sender_next Sender_start"
if [ "$editors" != "$expected" ]; then
  echo "FAILED: the calls that make or change a handle are now: $editors"
  echo "Have a new one claim that it keeps the rules in NOTES.md, and a Sender's join Event in"
  echo "proved.stet. Then list it here."
  exit 1
fi
