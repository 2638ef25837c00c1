#!/bin/sh
# The receiver takes a Timing on trust, so a default would be a promise that nobody had made.

set -eu

# These are all of Timing's fields, apart from any that defaults to none, and so promises nothing.
settings=$(sed -n '/^pub data Timing {/,/^}/ { /= none,/d; s/^  \([a-z_]*\):.*/\1/p; }' hardware.stet)
[ -n "$settings" ]

# Checks a program whose Timing has every setting but the one that's named.
check_without() {
  fields=""
  for field in $settings; do
    if [ "$field" != "$1" ]; then fields="$fields $field: 0,"; fi
  done

  mkdir -p tmp
  cat > tmp/required_settings.stet <<END
import serialring/hardware { Timing }

fn main() {
  timing = Timing {$fields }
  Console.print("{timing.quiet_time()}")
}
END
  stet check tmp/required_settings.stet 2>&1
}

check_without nothing
for setting in $settings; do
  if ! check_without "$setting" | grep -q "missing-field: .*$setting"; then
    echo "a Timing can leave out $setting"
    exit 1
  fi
done
