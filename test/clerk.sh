#!/bin/bash
# Runs the clerk's routine on a real disk: kills it, starts it again, and tries a second copy of it.
set -eu
work=$(mktemp -d)
first=
trap '[ -z "$first" ] || kill -9 "$first"; rm -rf "$work"' EXIT
stet build demo/clerk.stet --dev -o "$work/clerk" >/dev/null
cd "$work"

refused() {
  words=$1
  shift
  if ./clerk "$@" </dev/null >out 2>err; then echo "accepted: $*" >&2; exit 1; fi
  grep -qF "$words" err || { cat err >&2; exit 1; }
  [ ! -s out ]
}

# The first program has the queue open while it waits for the clerk.
mkfifo keys screen
./clerk queue 1042 1043 <keys >screen &
first=$!
exec 3>keys 4<screen
read -r -t 60 line <&4
read -r -t 60 line <&4
[ "$line" = "Stopped, as the paper ran out. Put the printer right, and press Enter." ]
refused "the queue is already open" queue 1042 1043
kill -9 "$first"
wait "$first" 2>/dev/null || true
first=

cp -R queue damaged
echo | ./clerk queue 1042 1043 >out
diff - out <<'END'
At start-up, the queue has 2 forms.
  Receipt 1042: complete, 0 voided
  Receipt 1043: spoiled, 0 voided
Void the last copy of Receipt 1043, even if it looks blank or whole, and press Enter.
At the end, the queue has 2 forms.
  Receipt 1042: complete, 0 voided
  Receipt 1043: complete, 1 voided
END
[ "$(ls queue | grep -c dots)" = 0 ]

./clerk queue 1044 </dev/null | tail -n 2 >out
diff - out <<'END'
At the end, the queue has 1 form.
  Receipt 1044: complete, 0 voided
END

printf x | dd of="$(echo damaged/*.dots)" bs=1 seek=100 conv=notrunc 2>/dev/null
before=$(cksum damaged/*)
refused "the queue is damaged" damaged 1042 1043
[ "$(cksum damaged/*)" = "$before" ]

echo "rice, tea, kerosene" >shopping
refused "there's something else in the queue's place" shopping 1042
[ "$(cat shopping)" = "rice, tea, kerosene" ]

# While a program waits for the clerk, its folder is swapped for a copy, or its lock file deleted. A
# second program finishes the work, and then the first changes nothing.
for meddling in "mv open aside && cp -R aside open" "rm open/dotmatrix.lock"; do
  rm -rf open aside
  exec 3>&- 4<&-
  ./clerk open 1042 1043 <keys >screen 2>first_err &
  first=$!
  exec 3>keys 4<screen
  read -r -t 60 line <&4
  read -r -t 60 line <&4
  eval "$meddling"
  echo | ./clerk open 1042 1043 | tail -n 1 >out
  [ "$(cat out)" = "  Receipt 1043: complete, 1 voided" ]

  before=$(cksum open/*)
  printf '\n\n' >&3
  if wait "$first"; then echo "went on after: $meddling" >&2; exit 1; fi
  first=
  grep -qF "was moved, replaced or deleted" first_err
  [ "$(cksum open/*)" = "$before" ]
done
