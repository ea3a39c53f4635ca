#!/bin/sh
# A megabyte on one line, and then a long evening. She must still answer, and still forget.
set -eu
export XDG_STATE_HOME="$PWD/state"

{
  awk 'BEGIN { for (i = 0; i < 32000; i++) printf "my gran made plum dumplings, and "; print "" }'
  awk 'BEGIN { for (i = 0; i < 30000; i++) printf "oh well it was so forget the plums "; print "" }'
  awk 'BEGIN { for (i = 0; i < 10000; i++) printf "Forget Zed. And Al. Forget Bo but keep Jo. "; print "" }'
  echo 'forget the plums'
  awk 'BEGIN { for (i = 0; i < 500; i++) print "we walked to bridge " i " in the rain" }'
  echo "where's the soup?"
  echo 'forget the rain'
} | "$PROGRAM" > out

grep -qF '“plum dumplings”' out
grep -qF 'I have forgotten nothing,' out
grep -qF 'I have forgotten nothing more' out
grep -qF "240 ml in the flight engineer. That's all 240 of it." out
grep -qF 'It came up in 500 things' out
grep -qF '"stories":[]' state/soup/logbook.json

# A megabyte for each of a toast, an ingredient's line, a question about a page and a list of pages.
repeat() { awk -v text="$1" -v n="$2" 'BEGIN { for (i = 0; i < n; i++) printf "%s", text; print "" }'; }
{
  echo 'I hid in the airing cupboard with a torch and a pile of comics until somebody needed the towels'
  echo 'I have a bus ticket from the day I met Marianne and it is still in my brown wallet'
  echo 'I can hear the fridge humming and a fox that screams behind the allotments at three in the morning'
  echo 'skip'
  repeat 'to the ferry, and ' 56000
  repeat 'add ginger ' 90000
  repeat 'add cumin, ' 90000
  repeat "What's on page 2? " 56000
  printf 'forget '
  repeat 'page 2 and ' 90000
} | "$PROGRAM" > out

grep -qF 'in one to six words' out
grep -qF '“cumin”' out
grep -qF 'And the toast was “to the ferry, and to the ferry' out
grep -qF 'It came up in 4 things' out

# A megabyte for each of a name that's too long, a renaming's line and its pleases.
{
  echo 'I hid in the airing cupboard with a torch and a pile of comics until somebody needed the towels'
  repeat 'call that one Al ' 60000
  repeat 'call that one Bob, ' 55000
  printf 'call that drop Jo '
  repeat 'please ' 150000
  echo 'What do you remember?'
  echo 'What are the drops called?'
} | "$PROGRAM" > out

grep -qF 'in one to six words' out
grep -qF 'And “call that one Bob”. And “call that drop Jo”.' out
grep -qF 'Roll call. “the airing cupboard”. “Jo”.' out

# A megabyte for each of near misses at self-harm, a why, small words and the last thing.
{
  repeat 'I cut myself a slice and never want to live in Leeds, ' 19000
  repeat 'forget the last thing I told you. ' 30000
  repeat 'why does nobody love me ' 42000
  printf 'forget a word of that'
  repeat ', him or us' 90000
  repeat 'wipe all of it up, ' 50000
  repeat 'I took an overdose ' 52000
} | "$PROGRAM" > out

[ "$(grep -cF 'crisis line' out)" = 1 ]
grep -qF 'I have forgotten nothing,' out
if grep -q -e Leeds -e overdose state/soup/logbook.json; then echo "it's on disk"; exit 1; fi
