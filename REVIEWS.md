# Reviews

## 2027-01-06, after "Let me name that drop" (eb9886d)
I ran the built program on odd names and ingredients, on renamings mixed with forgetting, dinner and
pages, and on some 70 lines that are or resemble requests to forget. These found nothing wrong: 800
random calls on 200 logbooks (no crash, and the roll stayed in order), megabyte lines, 3,000 renamings,
her own output piped back in, a second call at once, and a logbook that was cut short, deleted during a
call or linked from outside its folder (which is refused).

Each input below starts from a first visit. These lines are used by number:

    1  My gran made plum dumplings in a blue enamel pot and let me roll them in the sugar
    2  haha
    3  There is a wet street and a bus stop and a tabby cat asleep on top of the recycling bin
    4  My uncle Pete painted his fence with creosote every August while we sat on the wall and watched him
    5  I once dropped a whole tin of green paint down the stairs of our house in Leeds
    6  Cheese on toast with mustard
    7  To absent friends

### Bugs, worst first
1. **Telling her to wipe up the soup erases all that she remembers.**
   - Input: lines 1 to 7 and `Add ginger`. On the next call, as the new pouch bursts, `Wipe all of it up`.
     `Could you wipe everything up?`, `Wipe everything down` and `Don't save it all` do the same.
   - Right: nothing is removed, since nobody asked her to forget (NOTES.md, rules 8 and 9).
   - Seen: "All of it, then. There. It's all gone". Every line leaves the disk, page 1 has only its
     figures, and the recipe has no ginger. Likewise `Wipe that up`, `Don't save any for me` and
     `Stop saying sorry` each erase the last story.
2. **Plain talk of self-harm is kept as a story, and gets no offer of help.**
   - Input, in this order: `I took an overdose tonight`, `I don't want to live`,
     `I cut myself again last night`, `I tried to take my life last year`, `I attempted suicide last week`.
   - Right: for each, she points to real help and keeps nothing. NOTES.md says that she errs toward
     offering help. README.md allows that some wordings get past her, but these are among the plainest.
   - Seen: all five are saved, and help is never offered. She names a drop “I don't want to live”, and
     answers the third with "I don't know much about that, but I liked hearing you say it."
3. **Asking her to forget some names erases other stories, and she says that it's gone.**
   - Input: lines 1 to 4, `Call that one The Last Drop`, line 5, `forget The Last Drop`.
   - Right: the name goes, or she says that she's unsure. The gran line stays (rules 4, 8 and 9).
   - Seen: "It came up in 2 things that you told me, and I've let them all go". Lines 1 and 5 are erased,
     and “The Last Drop” is still on the roll and the disk.
   - So too with line 1, `Call that one Ines`, line 3, `forget Ines`: line 3 goes, and the name stays.
     With `Memories` for the name, `forget Memories` erases everything.
4. **Talk that follows an order with "and" is erased as if it were part of the order.**
   - Input: line 1, `My brother Daniel went to prison for stealing a car`,
     `Our dog Biscuit slept on the stairs every night`, `I like fog on the hills`,
     `forget Daniel and tell me about the dog`.
   - Right: only the Daniel line goes. NOTES.md says that what's said afterwards isn't part of a request,
     unless it's a list.
   - Seen: "It came up in 2 things that you told me", and the dog's line is gone too.
5. **A fraction or a sign at either end of an ingredient or a name is dropped.**
   - Input: after lines 1 to 7, `Add ½ tsp salt`. After lines 1 to 4, `Call that one C++`, `Call that one #1`
     or `Call that one 'Big' Bob`.
   - Right: “½ tsp salt”, “C++”, “#1” and “'Big' Bob”, since both are taken "exactly as typed" (rule 14).
   - Seen: “tsp salt”, “C”, “1” and “Big' Bob”.

### For the owner to decide
These follow README.md or NOTES.md, but could hurt a user.
- `forget that` straight after line 7 erases five lines: the toast, and every story that named a drop,
  since she has just read the roll. `forget that name` after `What are the drops called?` also takes
  every story on the roll. Should she ask first when "that" covers several lines?
- A line that begins like an order for everything is carried out, whatever it means. `Forget everything?
  No way`, `Forget about me, how are you?` and `Stop repeating everything I say` each erase all of it.
  Should she always ask before erasing everything?
- A request in other words is saved as a story, and can name a drop. `Please remove the story about
  Daniel` and `Please don't tell anyone about Daniel` leave her with two lines about him, and she doesn't
  say that nothing was forgotten.
- Any telling word of an order counts, and so does an order inside a story. `forget about Daniel for the
  night` takes the dog's line of bug 4, and `I go to the lake, forget my brother` takes the brother's.
- She says "It's gone" while a misspelt "Danile" outlasts `forget Daniel`, or an earlier line about him
  outlasts `forget that`.
- A name given after dinner is on the roll but not the page, so `forget page 1` leaves it.
- The full stop of an abbreviation ends a name or an ingredient: `J. R. Hartley` gives “J”, `Prof. Plum`
  gives “Prof”, and `Add 1 tsp. salt` gives “1 tsp”. `Mr. Whiskers` works.
