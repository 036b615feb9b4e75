#!/bin/sh
# Advice that can't be written mustn't pass for success, or for an unbeatable target.
[ -w /dev/full ] || { echo "there's no /dev/full" > "$SKIP_FILE"; exit 0; }

for target in 21 10; do
  echo "Cave: 10 20" | "$PROGRAM" - --target $target --restart 0 > /dev/full 2> errors
  [ $? -eq 3 ] && grep -q "output was lost" errors || { cat errors; exit 1; }
done
