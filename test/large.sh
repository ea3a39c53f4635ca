#!/bin/sh
# A megabyte on one line, and then a long evening. She must still answer, and still forget.
set -eu
export XDG_STATE_HOME="$PWD/state"

{
  awk 'BEGIN { for (i = 0; i < 32000; i++) printf "my gran made plum dumplings, and "; print "" }'
  awk 'BEGIN { for (i = 0; i < 30000; i++) printf "oh well it was so forget the plums "; print "" }'
  awk 'BEGIN { for (i = 0; i < 10000; i++) printf "Forget Zed. And Al. Forget Bo but keep Jo. "; print "" }'
  echo 'forget the plums'
  awk 'BEGIN { for (i = 0; i < 500; i++) print "we walked to bridge " i " in the rain" }'
  echo "where's the soup?"
  echo 'forget the rain'
} | "$PROGRAM" > out

grep -qF '“plum dumplings”' out
grep -qF 'I have forgotten nothing,' out
grep -qF 'I have forgotten nothing more' out
grep -qF "240 ml in the flight engineer. That's all 240 of it." out
grep -qF 'It came up in 500 things' out
grep -qF '"stories":[]' state/soup/logbook.json
