# Notes

## Rules that must always hold
1. No soup ever vanishes. Whatever is missing from the pouch can be found somewhere aboard.
2. She only catches a drop while she's quietly listening to me, and more words never drift them less.
3. She quotes only what I really typed, even on a later visit.
4. What I plainly ask her to forget is gone: from her talk, from the drops' names and from the disk.
5. Every drop she rescues is named after something I said.
6. When she can't follow me she says so kindly, and nothing I type breaks the program.
7. Sooner or later she asks me to tell her something, and answering always gets us to dinner.
8. She removes nothing unless I asked her to.
9. When she's unsure whether I asked, she tells me that nothing is forgotten, and keeps none of that
   line. If the line has a plain order too, she carries that out, and says that nothing more is.
10. "Forget that", by itself, takes the lines that it points at and their exact repeats, and no others.
11. A written page never changes, except to lose words that I asked her to forget, and always accounts
    for all 240 ml.
12. Every word of mine on a page or in the recipe is one that I typed, and that she hasn't been asked
    to forget.
13. Renaming moves no soup.
14. Renaming changes the name of that one drop and no other, to exactly the words that I typed.
15. When she hears talk of self-harm, she points to real help and keeps none of the line.
16. "Forget the last thing I told you" takes no line but the last that she kept, its repeats, and the
    rest of its knock-knock joke. If it repeats half of an earlier knock-knock joke, that half goes and
    the other stays.

## Other rules
- Drops drift one cell for every two words. She catches at most three in a turn, and no more than
  the line has new names for. With no new name, she can catch one and reuses an old name.
- If a story is funny or ends in a question, she listens first, and then laughs or answers.
- She asks for a story after each story, or after three lines without one. Any question can be skipped.
- She keeps stories, jokes, ingredients, renamings and your name, as whole lines. She doesn't keep
  questions or small talk, unless they share a line with those. A line with a request to forget is
  never kept.
- A request removes whole lines: every one that shares a telling word with it. What's said
  afterwards, as in "forget that, it was private", isn't part of it, but a list is. In "Forget
  Daniel. Don't mention it again", "it" means Daniel.
- A sentence straight after an order that only adds to its list, with "and", "also" or "too", is part
  of it. If it may be more than a list, as in "And the day we got Biscuit" or "And everything", she
  leaves it, and says that she has forgotten nothing more.
- A sentence that she's unsure of doesn't stop a plain order in another, unless it has an exception
  that may spare what the order takes. An "it" that only repeats an unsure order is unsure too.
- A word finds its plural, its "-ed", "-ing" and "'s" forms, and other words for the same relative.
  It finds no other word that begins with it, except in Korean and in scripts without spaces.
- An order points if it has "that", "this", "it", "those", "these", "last", "latest", "previous" or a
  word such as "said" or "told". "Them" doesn't point, nor does a bare "forget". Nor do words that lead
  elsewhere, as in "the first thing I told you", "the one before that" and "what he said", or that make
  a statement, as in "forget it was him".
- A request takes everything only if no word narrows it, so "everything I just said" means "that".
  She's unsure of "all the drop names", "everything before that", "everything about him", "everything
  about will" and "my stories".
- "This conversation" and "what I said today" take everything on a first visit. On a later one they
  take nothing, and she says so.
- The other forms of "forget", "erase" and "delete" can take everything too, as in "would you mind
  forgetting everything?". A sentence that adds to an order has that order's verb.
- She's unsure of an order for everything, or for this conversation, that follows other talk in its
  sentence, unless it comes with "please" or is put to her. Polite and filler words, her name and
  other orders aren't other talk. Her name or "you can" isn't enough to put it to her.
- She's unsure of some lines that begin like a request: "Would you forget me?", "Can you forget
  things?", "Will you forget…" with no "please", "don't quote me", an order that's quoted in a
  story, and one that carries a story on, as in "I sit by the sea, and forget everything".
- She's unsure of "don't mention it" in a line that has nothing else but thanks, filler words and her
  name. With "please" or any other word, it's an order.
- She's also unsure of any other order in the middle of a part, as in "that was private don't mention
  it", and of "forgotten" or "deleted" where it may be meant for her. But "I take that back", "I'd
  rather you…" and "I shouldn't have told you" need no comma before them.
- Asking to keep something after an order is an exception, with or without "but". Before the order,
  it's one only if the order is for everything. She also takes "everything else" and "the rest" for
  exceptions, and "everything" followed by a name with no word such as "about" between them.
- "Forget that" points at the last line that she kept and any that she quoted from in reply, or at
  those that she has quoted from since. A repeat may differ in capitals, accents and punctuation. A
  line that she's unsure of doesn't change what it points at, and nor does a request that finds
  nothing. Your name counts as quoted if you asked her for it, but not if she only greeted you by it.
  So does a roll call that you asked for, even as dinner ends.
- After other talk, as in "That was rude about the dog, forget that", it also takes the lines that
  share a telling word with that talk. An order for the last thing doesn't.
- The last thing may be an introduction, an ingredient or a renaming. "Latest" and "previous" are as
  good as "last", and a message or a sentence is as good as a line. "The last thing you said" and "that
  last bit" mean "that".
- Straight after a request that removed something, talk of self-harm, a line that she couldn't follow
  or a question that she answered with no quote, "that", "it" and "the last thing" cover nothing. She
  says that it's gone already, and to ask again. After a removal, asking again takes the last line
  that's left.
- "Forget my name" takes your introductions, and each line with any first name that you've given.
  She finds one in a longer line after "my name is", "call me" or "hi, I'm", but calls you only by a
  name that had a line to itself.
- An "I'm" is bare unless "hi", "hello" or "hey" comes before it. One that she took for a story gave her
  no name, so "forget my name" leaves it.
- "Forget my jokes" takes every joke. A request about one joke takes the lines that it names, and if
  none of those is a joke, the latest line of a joke. Any request that takes either line of a
  knock-knock joke takes both, except where rule 16 forbids it.
- An older logbook doesn't record which lines make a knock-knock joke. There she pairs two lines of
  joking only if the second begins with the whole of the first.
- A request that mentions the subject of one of her questions, as "forget who cooked for me" does,
  also takes your answers to it.
- A drop whose name is forgotten stays in the pouch, nameless. If it's the last that she caught, it's
  still the one that "call that one" names.
- While she waits for a riddle's punchline, a question that she knows how to answer ends the joke.
  She answers it, and doesn't keep it. A knock-knock joke can still end in any question.
- She doesn't laugh at grief, or open a later visit with it. If someone speaks of harming themselves,
  she says that she's only a program, points to real help, and keeps nothing of the line. She errs
  toward offering help, as for "I hurt myself on my bike", "I cut myself shaving" or someone else's
  overdose. But "I cut myself a slice" or "a piece" is a story, and so is "I don't want to live in"
  before a word with a capital, such as "Leeds".
- She's quick to hear a joke: "Why do stars twinkle?" is a riddle, and any story in which someone
  "walked into a bar" gets a laugh. A "why" question with "my" or "me" is no riddle even after you've
  offered a joke, but a riddle's answer may have those words.
- An unfinished rescue carries on where it stopped. After dinner, the next visit brings Ines's own
  attempt at the recipe, which bursts too.
- A page has all that you told her in answer to the table and the toast, less any question before or
  after it. If that can't be printed, it has the few words that she'd quote from any story.
- "Read" may follow the few words that may lead into a question, such as "please" and "Ines". A page
  comes before any other subject of a question, and before a riddle. Of two pages, she reads the first.
  A story that ends by asking for a page is still kept. "My logbook" and "Dad's logbook" aren't hers.
- An order that names something on a page, as "forget Pete on page 1" does, takes that and not the
  page. She's unsure of one for a part of a page, such as "the toast on page 2". A page or the logbook
  can be one item of a list.
- If an older logbook stopped in the middle of dinner, its page has your side of the table only if she
  can tell that it's from that dinner: it was the first, or a drop from it still has its name.
- After dinner, "add" comes before a joke, even one under way, and she doesn't answer a question in
  the same line. A decimal point doesn't end an ingredient. If there's something between its words that
  can't be printed, she says how to ask, and keeps nothing.
- An "add" that gives no ingredient is a line that she couldn't follow.
- Only "please" itself, once or more, is left off the end of an ingredient or a name, and it isn't one
  of the six words. "Pls" and "thanks" stay, and so does a "please" that an earlier version saved.
- A renaming has no punctuation inside "call that one". Like "add", it comes before a joke, even one
  under way, and she doesn't answer a question in the same line. One that renames nothing is a line
  that she couldn't follow.
- A renaming never ends a course, but counts as a line without a story. It doesn't change which stories
  she brings up at dinner.
- A story whose only drop is renamed gives no words to the page, so forgetting the page leaves it. The
  same goes for a renaming that a later one replaced.
- An ingredient is cooked when the next call begins. The others from that evening never are.
- Between finding the peel and making her own soup, she gives her father's recipe with the peel. "He"
  and "his" in a question about the recipe mean her father.
- Each turn is saved before she replies. If that fails, the program stops with exit code 1.
- Only one call can be open at a time. A second exits with 1.
- In a pipe there's no colour, wrapping or prompt.
