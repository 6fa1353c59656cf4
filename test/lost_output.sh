#!/bin/sh
# A report that can't be written exits with 3, so that nobody takes part of one for the whole.
if [ ! -c /dev/full ]; then
  echo "there's no /dev/full" > "$SKIP_FILE"
  exit 0
fi

echo '[]' > empty.json
"$PROGRAM" empty.json empty.json --on 2027-01-01 > /dev/full 2> errors
[ $? -eq 3 ] && grep -q '^access: the output is incomplete: ' errors
