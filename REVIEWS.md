# Reviews

## 9 January 2027, at 7b51954
Two small bugs, both on the page. I found no lost data, panic or wrong count, and nothing sent to someone who shouldn't have it.

The scenes below start from the ticket's: Ana Núñez asks "When is payday?", Cy Lindqvist asks "First salary date?", Di is another hire, and Sam is staff.

### Bugs
**1. A long search loses its last words, and doesn't say so.**
- Input: Анна Иванова and Борис Петров each ask "Подскажите, пожалуйста, когда именно выплачивается первая зарплата и куда нужно отправить банковские реквизиты?", which has 111 characters. Under "Questions", paste that title, and add " Петров".
- Right answer: 1 question, Борис's. NOTES.md and the ticket say that every word has to be found, and the server takes searches of up to 200 characters. It does answer 1 when it's called directly.
- What it did: "2 questions", with Анна's among them. With " zzzz" in place of the name it also says "2 questions", where there are none. With the name first it says "1 question". The search for a thread to merge into does the same. Whatever follows the first 200 bytes makes no difference, and that's about 100 letters of Russian or 67 characters of Japanese.

**2. Merging by a search warns that something may not have been saved.**
- Input: on Cy's thread, Sam presses "Merge", types "nunez", picks "When is payday?", and presses "Merge threads". Nobody else is doing anything.
- Right answer: the two threads, and then the merged page, with no warning. Nothing was changed by anyone else, and a search isn't something to save.
- What it did: from the moment of the pick, it shows "This page has changed, and your text may not have been saved. You had typed: “nunez”". That's still on the screen after the merge, which did work. Seen in Chromium.

### For the owner to decide
- **Taking down a retired main thread brings its outdated duplicates back.** Pin "The 15th" on Cy's thread, merge it into Ana's, retire Ana's, and then take it down. Cy's is back on the front page of a hire on day 4, with that answer and no warning. That follows from NOTES.md, but the dialog says only that the threads will be separated. Should they stay retired, or should staff be told?
- **A search for a name can list a question whose name is hidden.** Ana hides her name, and replies to Cy's thread, which is then merged into hers. Di's search for "nunez" gives just Ana's card, "Asked by a fellow hire". "lindqvist" gives the same card, and neither name is on the card or its page. NOTES.md allows this, and the result doesn't depend on who asked. But Di may well take the person she searched for to be the asker, rightly or wrongly. Should the card say that the match was in a duplicate?
- **A duplicate's page can seem to put someone else's words in its asker's mouth.** Ana hides her name and replies to her own thread, "My visa problem delayed mine". Staff pin that, and merge Cy's thread into hers. On Cy's page Di reads "Asked by Cy Lindqvist", and just below, under "From the main thread", that reply signed "The asker". Should it say whose asker?
- **Staff can't reach "Take down" on a thread that's been flooded.** The limit in NOTES.md is right: 8,000 replies of 4,000 emoji work, and at 10,000 the thread's page and a hire's search for a name both get 507. Taking the thread down mends hires' searches, but the button is only on the page that fails. I had to call the server directly.

### What I tried
- **The built server:** a stranger and a hire on the staff's queries, odd ids and blank titles, one reply sent eight times at once, 130 replies racing the daily limit, and 30 races of two opposite merges, two marks and a delete. Then a kill and a restart, start dates in 1950, 2100 and 2101, every time zone, and floods of three kinds of text. The chart, People and "Yours" agreed on the marks.
- **Searching:** names in Turkish, Polish, Vietnamese, Greek, Russian and Japanese, with both apostrophes, separate accents and odd spaces. Also `+ & % #` through a reload and Back, and a search while offline.
- **The page:** a mark pressed twice on a slow network, a draft on a shared device, and typing while the thread is merged, pinned or taken down. Also joining with an invited address, inviting twice, and long text on a phone, where a name of 100 letters with no space runs off the screen.
- **The proofs:** `stet prove` still passed on a copy with four planted slips. They treated every reader as staff, listed the threads that don't match a search, let only declined requests be approved, and turned round "due for checking" on a thread's page. I didn't run the tests on that copy.
