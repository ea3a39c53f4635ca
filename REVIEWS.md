# Reviews

## 2027-01-06, after "Let me name that drop" (eb9886d)
I ran the built program on odd names and ingredients, on renamings mixed with forgetting, dinner and
pages, and on some 70 lines that are or resemble requests to forget. These found nothing wrong: 800
random calls on 200 logbooks (no crash, and the roll stayed in order), megabyte lines, 3,000 renamings,
her own output piped back in, a second call at once, and a logbook that was cut short, deleted during a
call or linked from outside its folder (which is refused).

Each input below starts from a first visit. These lines are used by number:

    1  My gran made plum dumplings in a blue enamel pot and let me roll them in the sugar
    2  haha
    3  There is a wet street and a bus stop and a tabby cat asleep on top of the recycling bin
    4  My uncle Pete painted his fence with creosote every August while we sat on the wall and watched him
    5  I once dropped a whole tin of green paint down the stairs of our house in Leeds
    6  Cheese on toast with mustard
    7  To absent friends

### Bugs, worst first
1. **Telling her to wipe up the soup erases all that she remembers.**
   - Input: lines 1 to 7 and `Add ginger`. On the next call, as the new pouch bursts, `Wipe all of it up`.
     `Could you wipe everything up?`, `Wipe everything down` and `Don't save it all` do the same.
   - Right: nothing is removed, since nobody asked her to forget (NOTES.md, rules 8 and 9).
   - Seen: "All of it, then. There. It's all gone". Every line leaves the disk, page 1 has only its
     figures, and the recipe has no ginger. Likewise `Wipe that up`, `Don't save any for me` and
     `Stop saying sorry` each erase the last story.
2. **Plain talk of self-harm is kept as a story, and gets no offer of help.**
   - Input, in this order: `I took an overdose tonight`, `I don't want to live`,
     `I cut myself again last night`, `I tried to take my life last year`, `I attempted suicide last week`.
   - Right: for each, she points to real help and keeps nothing. NOTES.md says that she errs toward
     offering help. README.md allows that some wordings get past her, but these are among the plainest.
   - Seen: all five are saved, and help is never offered. She names a drop “I don't want to live”, and
     answers the third with "I don't know much about that, but I liked hearing you say it."
3. **Asking her to forget some names erases other stories, and she says that it's gone.**
   - Input: lines 1 to 4, `Call that one The Last Drop`, line 5, `forget The Last Drop`.
   - Right: the name goes, or she says that she's unsure. The gran line stays (rules 4, 8 and 9).
   - Seen: "It came up in 2 things that you told me, and I've let them all go". Lines 1 and 5 are erased,
     and “The Last Drop” is still on the roll and the disk.
   - So too with line 1, `Call that one Ines`, line 3, `forget Ines`: line 3 goes, and the name stays.
     With `Memories` for the name, `forget Memories` erases everything.
4. **Talk that follows an order with "and" is erased as if it were part of the order.**
   - Input: line 1, `My brother Daniel went to prison for stealing a car`,
     `Our dog Biscuit slept on the stairs every night`, `I like fog on the hills`,
     `forget Daniel and tell me about the dog`.
   - Right: only the Daniel line goes. NOTES.md says that what's said afterwards isn't part of a request,
     unless it's a list.
   - Seen: "It came up in 2 things that you told me", and the dog's line is gone too.
5. **A fraction or a sign at either end of an ingredient or a name is dropped.**
   - Input: after lines 1 to 7, `Add ½ tsp salt`. After lines 1 to 4, `Call that one C++`, `Call that one #1`
     or `Call that one 'Big' Bob`.
   - Right: “½ tsp salt”, “C++”, “#1” and “'Big' Bob”, since both are taken "exactly as typed" (rule 14).
   - Seen: “tsp salt”, “C”, “1” and “Big' Bob”.

### For the owner to decide
These follow README.md or NOTES.md, but could hurt a user.
- `forget that` straight after line 7 erases five lines: the toast, and every story that named a drop,
  since she has just read the roll. `forget that name` after `What are the drops called?` also takes
  every story on the roll. Should she ask first when "that" covers several lines?
- A line that begins like an order for everything is carried out, whatever it means. `Forget everything?
  No way`, `Forget about me, how are you?` and `Stop repeating everything I say` each erase all of it.
  Should she always ask before erasing everything?
- A request in other words is saved as a story, and can name a drop. `Please remove the story about
  Daniel` and `Please don't tell anyone about Daniel` leave her with two lines about him, and she doesn't
  say that nothing was forgotten.
- Any telling word of an order counts, and so does an order inside a story. `forget about Daniel for the
  night` takes the dog's line of bug 4, and `I go to the lake, forget my brother` takes the brother's.
- She says "It's gone" while a misspelt "Danile" outlasts `forget Daniel`, or an earlier line about him
  outlasts `forget that`.
- A name given after dinner is on the roll but not the page, so `forget page 1` leaves it.
- The full stop of an abbreviation ends a name or an ingredient: `J. R. Hartley` gives “J”, `Prof. Plum`
  gives “Prof”, and `Add 1 tsp. salt` gives “1 tsp”. `Mr. Whiskers` works.

## 2027-01-06, a second look (ed4399d)
The code is the same, so the bugs above still stand. I tried what that review didn't: requests that point
at a line without naming it, grief, introductions, jokes, questions about what she remembers, and
interruptions at dinner. These found nothing wrong: 240 random logbooks written by three older builds
(f7723a7, 67b67d2 and f149e2f), each taken through a renaming to its page; a pseudo-terminal at four
widths, with Ctrl-C, Ctrl-D, escape codes and bad UTF-8; 150 dinners in one logbook; 150 calls killed
while busy (a half-saved file was left, and the next call removed it); and an empty or relative
`XDG_STATE_HOME`.

Each input starts from a first visit, and lines 1 to 7 are as above.

### Bugs, worst first
1. **An order about the last line keeps it, erases other stories, and she says that it's gone.**
   - Input: lines 1 to 7, `Daniel stole my car`, `Don't repeat a word of that`.
   - Right: the Daniel line goes and no other, or she says that she's unsure (NOTES.md, rules 4, 8 and 9).
     The others share no telling word with the order.
   - Seen: "It came up in 3 things that you told me, and I've let them all go". Lines 1, 3 and 5, which are
     all those with the word "a", are erased, and page 1 loses six names. She still quotes the Daniel line.
   - Likewise `Please don't keep that in your memory` erases lines 1 and 5, and `Please forget what I said
     about him` or `Don't mention him again` erases line 4. The Daniel line stays each time.
2. **"The last thing I told you" can erase the first thing instead.**
   - Input: lines 1, 3 and 4. On the next call, `forget the last thing I told you`, or `forget my last story`.
   - Right: line 4 goes, or she's unsure. Line 1 stays (rules 4 and 8).
   - Seen: "Out of the airlock it goes". Line 1, which her greeting quoted, is erased. Line 4 stays, and she
     opens the following call with it.
   - After lines 1 to 7, `forget my last answer` erases five lines. After lines 1, 3, 4 and `What do you
     remember?`, `forget the last one` erases all three. NOTES.md gives that reach only to "that".
3. **A friend called Will isn't forgotten, and another story can go in his place.**
   - Input: `My friend Will broke his leg`, line 3, and `forget will` or `forget "Will"`.
   - Right: the Will line goes, or she's unsure. Line 3 stays (rules 4 and 8).
   - Seen: "It's gone". Line 3 is erased, and she opens the next call with “My friend Will broke his leg”.
   - With a line about each of the three, `forget Daniel, Will and Pete` gets "I've let them all go", and
     the Will line stays, with no warning.
4. **She laughs at a parent's death, and opens the next visit with it.**
   - Input: `I watched my mum die after she fell in the garden`, or `My dad fell into the river and
     drowned`, and then a new call. Or `Why did my mum have to die?` and then `I miss her so much`.
   - Right: "She doesn't laugh at grief, or open a later visit with it" (NOTES.md).
   - Seen: each story gets "Pff. No. I'm not going to. Ha! Oh, no.", and is quoted in the next greeting.
     The question gets "This is a joke, isn't it?", and `I miss her so much` gets the same laugh.
     `We lost the baby in March after a miscarriage` names a drop “miscarriage”, and opens the next call.
5. **My toast or my side of the table is left off the page, or put under the wrong heading.**
   - Input: lines 1 to 6, `Would you like to hear my toast?`, line 7, `Read page 1`.
   - Right: the toast is “To absent friends”. A page has all that I told her in answer (NOTES.md).
   - Seen: she says "Yes, please", and ends dinner on line 7, but the page has no toast. `Can I tell you
     something?` before line 6 loses the cheese on toast in the same way.
   - With `Want to hear my toast?`, she drinks to that, and the page's toast is “Want to hear my toast”.
   - `Scoop of vanilla ice cream` in place of line 6 gets "There's nothing left to catch", and isn't kept.
     The next story goes down as my side of the table.
6. **Saying where I'm from replaces my name.**
   - Input: `Hi, I'm Sam`, `I'm Italian`, and a new call.
   - Right: she still calls me Sam, since I gave her no other name.
   - Seen: "Italian! You came back." With `I AM SCARED`, it's "SCARED! You came back."

### For the owner to decide
These follow README.md or NOTES.md, but could hurt a user.
- Taking back small talk or the start of a joke erases the story before it. After line 1, `You're boring`
  and `Sorry, I take that back` erase line 1. So do `Knock knock` and `forget it`, and so do `I want to kill
  myself`, `sorry` and `forget I said that`. Should "that" cover nothing after any line that she didn't keep?
- A word that happens to be the subject of one of her questions takes my answers to it. After lines 1 to 7
  and a story about it, `forget my dinner with Daniel` or `forget table tennis` also erases line 6. After a
  second dinner, `forget the toast I just gave` erases the first dinner's toast too.
- After lines 1 to 7, `forget my toast` erases the cheese on toast and leaves the toast, with "It's gone".
- `Do you remember where I live?` and `Do you remember who cooked for me?` get her latest stories, whatever
  they're about, so a `forget that` afterwards erases all of those.
- A name also takes the everyday word that's spelt like it: `forget May` erases `I may go to Spain`, and
  `forget about the US` erases `They gave us soup`.
- She takes `Why did my wife leave me?` and `Why does nobody love me?` for riddles, and laughs at what follows.
