# Reviews
The three bugs below have since been fixed, and NOTES.md has what the owner decided.

## 9 January 2027, at 7b51954
Two small bugs, both on the page. I found no lost data, panic or wrong count, and nothing sent to someone who shouldn't have it.

The scenes below start from the ticket's: Ana Núñez asks "When is payday?", Cy Lindqvist asks "First salary date?", Di is another hire, and Sam is staff.

### Bugs
**1. A long search loses its last words, and doesn't say so.**
- Input: Анна Иванова and Борис Петров each ask "Подскажите, пожалуйста, когда именно выплачивается первая зарплата и куда нужно отправить банковские реквизиты?", which has 111 characters. Under "Questions", paste that title, and add " Петров".
- Right answer: 1 question, Борис's. NOTES.md and the ticket say that every word has to be found, and the server takes searches of up to 200 characters. It does answer 1 when it's called directly.
- What it did: "2 questions", with Анна's among them. With " zzzz" in place of the name it also says "2 questions", where there are none. With the name first it says "1 question". The search for a thread to merge into does the same. Whatever follows the first 200 bytes makes no difference, and that's about 100 letters of Russian or 67 characters of Japanese.

**2. Merging by a search warns that something may not have been saved.**
- Input: on Cy's thread, Sam presses "Merge", types "nunez", picks "When is payday?", and presses "Merge threads". Nobody else is doing anything.
- Right answer: the two threads, and then the merged page, with no warning. Nothing was changed by anyone else, and a search isn't something to save.
- What it did: from the moment of the pick, it shows "This page has changed, and your text may not have been saved. You had typed: “nunez”". That's still on the screen after the merge, which did work. Seen in Chromium.

### For the owner to decide
- **Taking down a retired main thread brings its outdated duplicates back.** Pin "The 15th" on Cy's thread, merge it into Ana's, retire Ana's, and then take it down. Cy's is back on the front page of a hire on day 4, with that answer and no warning. That follows from NOTES.md, but the dialog says only that the threads will be separated. Should they stay retired, or should staff be told?
- **A search for a name can list a question whose name is hidden.** Ana hides her name, and replies to Cy's thread, which is then merged into hers. Di's search for "nunez" gives just Ana's card, "Asked by a fellow hire". "lindqvist" gives the same card, and neither name is on the card or its page. NOTES.md allows this, and the result doesn't depend on who asked. But Di may well take the person she searched for to be the asker, rightly or wrongly. Should the card say that the match was in a duplicate?
- **A duplicate's page can seem to put someone else's words in its asker's mouth.** Ana hides her name and replies to her own thread, "My visa problem delayed mine". Staff pin that, and merge Cy's thread into hers. On Cy's page Di reads "Asked by Cy Lindqvist", and just below, under "From the main thread", that reply signed "The asker". Should it say whose asker?
- **Staff can't reach "Take down" on a thread that's been flooded.** The limit in NOTES.md is right: 8,000 replies of 4,000 emoji work, and at 10,000 the thread's page and a hire's search for a name both get 507. Taking the thread down mends hires' searches, but the button is only on the page that fails. I had to call the server directly.

### What I tried
- **The built server:** a stranger and a hire on the staff's queries, odd ids and blank titles, one reply sent eight times at once, 130 replies racing the daily limit, and 30 races of two opposite merges, two marks and a delete. Then a kill and a restart, start dates in 1950, 2100 and 2101, every time zone, and floods of three kinds of text. The chart, People and "Yours" agreed on the marks.
- **Searching:** names in Turkish, Polish, Vietnamese, Greek, Russian and Japanese, with both apostrophes, separate accents and odd spaces. Also `+ & % #` through a reload and Back, and a search while offline.
- **The page:** a mark pressed twice on a slow network, a draft on a shared device, and typing while the thread is merged, pinned or taken down. Also joining with an invited address, inviting twice, and long text on a phone, where a name of 100 letters with no space runs off the screen.
- **The proofs:** `stet prove` still passed on a copy with four planted slips. They treated every reader as staff, listed the threads that don't match a search, let only declined requests be approved, and turned round "due for checking" on a thread's page. I didn't run the tests on that copy.

## 9 January 2027, a second review, at 8147ea1
One small bug, in suggestions. I found no lost data, panic, wrong count or leak. The code hasn't changed since the review above, so its two bugs are still open. The people below are the ticket's.

### Bug
**3. A question with the very same title isn't suggested, and staff are told that there's none like it.**
- Input: Ana asks "How do I get my ID?". Cy types the same title as a new question, and posts it. On Cy's thread, Sam presses "Merge".
- Right answer: Ana's thread, under "Already asked?" and in the merge dialog. NOTES.md says that suggestions go by titles, and these are identical.
- What it did: Cy is suggested nothing, and Sam reads "No question looks like this one. Try a search." "Where is HR?" does the same.
- Some punctuation also hides a shared word. "VPN is down" suggests "VPN will not connect", but not "[VPN] will not connect". Nor does "Cuándo llega" suggest "¿Cuándo cobramos?", or "Зарплата" suggest "«Зарплата» задерживается".

### For the owner to decide
- **A merge can take the only pinned answer off every list.** Sam pins "The 25th." on Cy's "First salary date?", and merges it into Ana's "When is payday?", which has no replies. The answer goes from Bo's front page and from Cy's "Yours". The main thread's page says "No replies", and Di's front page says that nobody has replied yet. That follows from NOTES.md, but the dialog says only that the duplicate keeps its replies. Should it warn staff, or should the main thread show that answer?
- **An asker who follows the app's advice leaves the queue for an answer.** Bo marks Cy's unanswered "Where do I park?". Cy tries to add a detail, is told "You can add a reply instead", and replies "I meant a bike." The thread leaves "No replies" on the desk and "You've been there", and goes to "No pin", though nobody has answered. Should an asker's own reply count?
- **"No pin" can fill up for good.** It shows 30 threads, the most marked and then the oldest, and has no next page. With 30 older threads that aren't worth a pin, a new "Is leave paid?" with a hire's reply "No" isn't shown. Staff can only make room by pinning, merging or removing something, and "Questions" has no such filter. Should they be able to clear one, as with "Still right"?
- **Asking counts for nothing in a list's order.** Five hires ask "Where is my laptop?" on day 20, and staff merge them. Two other questions from that day have one mark each. Both come before it on the desk, which says "What the most people are wondering comes first", and they push it out of the coming week, to "1 more". Should a duplicate count as a mark does?
- **Nobody can correct a name once its invitation is accepted.** There's no screen for it, and inviting again is refused. So a typo stays, though people now search by name, and the first admin is always "Admin". If two hires are both "Alex Kim", their requests to correct a start date show no address, so staff may not know whose they're approving.
- **The calendar opens on an empty sheet for long-serving staff who have a start date.** On day 1,900 it shows "Days 1849 to 1904", and day 1 is 33 presses back. Should it open where the questions are?

### What I tried
All of it was on the built server, and the page was in Chromium.
- **Accounts:** joining, and accepting an invitation on a browser where someone else is signed in. Inviting again across ranks, disabling or withdrawing an invitation, odd addresses, a half-typed date, 40 races of two admins demoting each other, and ADMIN_EMAIL set to a member's address.
- **Upgrades:** data written by the real builds of four earlier releases, each killed and then replaced by this one. The chart, replies, pins, old links, sessions and unused invitations all survived, and a reply that was being typed was saved or quoted. Each old build then refused the data, which by then had a merge.
- **Storage:** a second server on the same folder is refused, and so is a journal that's cut short, overwritten or missing. A folder that's reached through a link works.
- **"Hide my name":** the tick stays with a draft through Back, a reload and a closed tab, and an editor that's out of date doesn't undo it. The next person to sign in isn't given the draft.
- **The page:** double clicks on "Approve", "Pin" and a mark under "Yours", where the next row moves under the pointer, and double taps on that mark. Typing before the script has loaded, during a slow reply and in a slow search. The chart at 30 and 365 days and with bad numbers in its address, a phone's screen, and browsers in four other time zones.
- **Size:** with 3,000 accounts and 20,000 threads of 40 words each, People took 17 ms, the front page 20 ms, the desk 26 ms and suggestions 117 ms.
