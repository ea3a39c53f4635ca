# Notes

## Rules that must always hold
README.md's limits give the lines that she's known to misread, and so gets wrong.

1. No soup ever vanishes. Whatever is missing from the pouch can be found somewhere aboard.
2. She only catches a drop while she's quietly listening to me, and more words never drift them less.
3. Every word of mine that she quotes, names a drop after, or has on a page or in the recipe is one that
   I really typed, even on a later visit. Every drop that she rescues gets such a name.
4. What I plainly ask her to forget is gone from her talk, the drops' names, the pages, the recipe and
   the disk. She removes nothing unless I asked her to.
5. When she's unsure whether I asked, she tells me that nothing is forgotten, and keeps none of that
   line. If the line has a plain order too, she carries that out, and says that nothing more is.
6. "Forget that", by itself, takes the lines that it points at and their exact repeats, and no others.
7. "Forget the last thing I told you" takes no line but the last that she kept, its repeats, and the
   rest of its knock-knock joke. If it repeats half of an earlier knock-knock joke, that half goes and
   the other stays.
8. A written page never changes, except to lose words that I asked her to forget, and always accounts
   for all 240 ml.
9. Renaming moves no soup, and changes the name of that one drop and no other, to exactly the words that
   I typed.
10. When she hears talk of self-harm, she points to real help and keeps none of the line.
11. When she can't follow me she says so kindly, and nothing I type breaks the program.
12. Sooner or later she asks me to tell her something, and answering always gets us to dinner.

## Other rules
### Stories and jokes
- Drops drift one cell for every two words. She catches no more than the line has new names for. With
  no new name, she can catch one and reuses an old name.
- If a story is funny or ends in a question, she listens first, and then laughs or answers.
- She asks for a story after each story, or after three lines without one, and a renaming counts as
  such a line. Any question can be skipped.
- A question or small talk is kept if it shares a line with something that she keeps. A line with a
  request to forget is never kept.
- She offers help even for someone else's overdose. But "I cut myself a slice" or "a piece" is a story,
  and so is "I don't want to live in" before a word with a capital, such as "Leeds".
- Any story in which someone "walked into a bar" gets a laugh. A "why" with "my" or "me" is no riddle
  even after I've offered a joke, but a riddle's answer may have those words. Any question can be the
  punchline of a knock-knock joke.
- An "I'm" is bare unless "hi", "hello" or "hey" comes before it.

### What counts as an order to forget
- What's said after an order, as in "forget that, it was private", isn't part of it, but a list is. In
  "Forget Daniel. Don't mention it again", "it" means Daniel.
- A sentence straight after an order that only adds to its list, with "and", "also" or "too", has that
  order's verb. If it may be more than a list, as in "And the day we got Biscuit" or "And everything",
  she's unsure of it.
- A sentence that she's unsure of stops a plain order in another if it has an exception that may spare
  what the order takes. An "it" that only repeats an unsure order is unsure too.
- She's unsure of some lines that begin like a request: "Would you forget me?", "Can you forget
  things?", "Will you forget…" with no "please", "don't quote me", an order that's quoted in a
  story, and one that carries a story on, as in "I sit by the sea, and forget everything".
- She's unsure of any order in the middle of a part, as in "that was private don't mention it", and of
  "forgotten" or "deleted" where it may be meant for her. But "I take that back", "I'd rather you…" and
  "I shouldn't have told you" need no comma before them.
- Asking to keep something after an order is an exception, with or without "but". Before the order,
  it's one only if the order is for everything. She also takes "everything else" and "the rest" for
  exceptions, and "everything" followed by a name with no word such as "about" between them.

### What an order takes
- A word finds its plural, its "-ed", "-ing" and "'s" forms, and other words for the same relative.
  It finds no other word that begins with it, except in Korean and in scripts without spaces.
- A request takes everything only if no word narrows it, so "everything I just said" means "that".
  She's unsure of "all the drop names", "everything before that", "everything about him", "everything
  about will" and "my stories". Any form of the three verbs will do, as in "would you mind forgetting
  everything?".
- "What I said today" means this conversation. On a later visit, she says that she can't pick that out.
- An order for everything, or for this conversation, counts after other talk in its sentence if it has
  "please" or is put to her. Polite and filler words, her name and other orders aren't other talk. Her
  name or "you can" isn't enough to put it to her.
- "Forget my name" takes my introductions, and each line with any first name that I've given. She finds
  one in a longer line after "my name is", "call me" or "hi, I'm". An "I'm" that she took for a story
  gave her no name.
- "Forget my jokes" takes every joke. A request about one joke takes the lines that it names, and if
  none of those is a joke, the latest line of a joke.
- An order that names something on a page, as "forget Pete on page 1" does, takes that and not the
  page. A page or the logbook can be one item of a list.
- A story whose only drop is renamed gives no words to the page, so forgetting the page leaves it. The
  same goes for a renaming that a later one replaced.
- A drop whose name is forgotten stays in the pouch, nameless.

### "That" and "the last thing"
- An order also points if it has "this", "those", "these", "last", "latest", "previous" or a word such as
  "told". "Them" doesn't point. Nor do words that lead elsewhere, as in "the first thing I told you",
  "the one before that" and "what he said", or that make a statement, as in "forget it was him".
- A repeat may differ in capitals, accents and punctuation.
- A request that finds nothing doesn't change what "that" covers. My name counts as quoted if I asked
  her for it, but not if she only greeted me by it. So does a roll call that I asked for, even as dinner
  ends.
- After other talk, as in "That was rude about the dog, forget that", it also takes the lines that
  share a telling word with that talk. An order for the last thing doesn't.
- The last thing may be an introduction, an ingredient or a renaming. "Latest" and "previous" are as
  good as "last", and a message or a sentence is as good as a line. "The last thing you said" and "that
  last bit" mean "that".
- Both also cover nothing after a question that she couldn't follow, or answered with no quote. Wherever
  they cover nothing, she says that it's gone already, and to ask again. After a removal, asking again
  takes the last line that's left.

### Names, ingredients and pages
- A renaming, or an "add" after dinner, comes before a joke, even one under way, and she doesn't answer a
  question in the same line. A renaming has no punctuation inside "call that one".
- Only "please" itself, once or more, is left off the end of a name or an ingredient, and it isn't one
  of the six words. "Pls" and "thanks" stay, and a decimal point doesn't end it. If there's something
  between its words that can't be printed, she says how to ask, and keeps nothing.
- An evening's other ingredients are never cooked, once the next call has begun with its latest.
- Between finding the peel and making her own soup, she gives her father's recipe with the peel. "He"
  and "his" in a question about the recipe mean her father.
- A page has all that I told her in answer to the table and the toast, less any question before or
  after it. If that can't be printed, it has the few words that she'd quote from any story.
- "Read" may follow the few words that may lead into a question, such as "please" and "Ines". A page
  comes before any other subject of a question, and before a riddle. Of two pages, she reads the first.
  A story that ends by asking for a page is kept. "My logbook" and "Dad's logbook" aren't hers.
- If an older logbook stopped in the middle of dinner, its page has my side of the table only if she
  can tell that it's from that dinner: it was the first, or a drop from it still has its name.

### Calls
- An unfinished rescue carries on where it stopped. After dinner, the next call brings Ines's own
  attempt at the recipe, which bursts too.
- If a turn can't be saved, or another call is open, the program stops with exit code 1.
- In a pipe there's no colour, wrapping or prompt.
