#!/bin/sh
# Gives the built program, PROGRAM, files that aren't ordinary ones. The simulated disk has no
# endless device, and only a real pipe shows that nothing waits for a writer.
set -eu

mkfifo pipe
ln -s pipe link
mkdir folder

for file in pipe link /dev/zero /dev/null folder; do
  code=0
  timeout 5 "$PROGRAM" "$file" </dev/null >output 2>errors || code=$?
  if [ "$code" != 1 ] || [ -s output ] || [ "$(wc -l <errors)" != 1 ] ||
    ! grep -q "^cats: can't load: \"$file\": " errors; then
    echo "$file: it exited with $code, and said: $(cat output errors)"
    exit 1
  fi
done

[ -p pipe ] && [ -L link ]
