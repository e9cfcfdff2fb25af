# Notes

## Open questions
Each says what the app does today.

- **When a take-down leaves several duplicates retired, and one hides its name, may the others show the
  date?** Not to other hires. All get the take-down's date, so it would say when the hidden one was
  retired, and the rule under Privacy wins. They read "Retired" and the reason, and the main thread's
  asker reads "Taken down" and its reason. The date shows once no hidden one is left retired.

## Rules that must always hold

### Who may see and do what
| Who | May |
|-|-|
| A visitor | Sign in or create an account. They see nothing else. |
| Someone with an account but no start date | Tell staff when they start. They see nothing of the forum. |
| A hire, who is anyone with a start date | Read every thread but someone else's that's taken down, ask, reply, and mark that they wondered the same. Edit or delete what they wrote. |
| Orientation staff | Read and reply, pin answers, merge or separate threads, retire them, take them down or say that they're still right, delete replies, see the chart, invite hires, and set start dates and the time zone. They ask and mark only if they have a start date too. |
| An admin | Do all that staff do, and give out roles. |

### Days
- A question is filed under the day that its writer had reached when they asked it.
- A mark is charted on the day that its own reader had reached when they made it, and not on the
  question's day.
- Only orientation staff can set or change a start date. Someone who joins by themselves can only
  suggest their first.
- Changing a start date refiles all of that person's questions and marks at once, and nobody else's.
- Nothing can be backdated. The date of a question or a mark never changes.

### Marks
- A person's mark counts once for each thread. Marking it again changes nothing, not even its day.
- Nobody marks their own question, and nobody makes or takes back someone else's mark.

### Threads
- Nobody writes in someone else's name, or changes someone else's words.
- Only orientation staff can pin or unpin an answer, retire a thread, take it down, restore it, or say
  that it's still right. None of these moves a question or a mark to another day.
- A hire can never change a question's title or details while it has someone else's reply or mark, or
  a pinned answer. They're told why, and that they can add a reply instead. They can still change the
  topic, and hide or show their name.
- A hire can't change or delete an answer while it's pinned. A pin is refused if the answer or its
  question has changed since staff read them.
- Only orientation staff can put words under their badge. Someone who has left the staff can delete a
  reply that they wrote then, but can't edit it.
- A retired thread takes no new replies or marks, and is on nobody's front page.
- Until a retired thread is restored, nobody can edit a reply to it, though one can still be deleted.
  Its asker can hide or show their name, and can't change anything else or delete it.
- A thread that's taken down counts as retired everywhere. Nothing is deleted, and restoring it makes it
  a current thread again, with its replies, pins and marks.
- A question is unanswered until it has a reply from someone other than its asker, or a pinned answer,
  and again if those go. That's what puts it under "Unanswered", on the desk and in the filter, and under
  "You've been there". A card still counts every reply.
- Every current thread that isn't a duplicate and has no pinned answer is counted in just one of the
  desk's first two lists, "Unanswered" and "No pin".
- Deleting a question never takes anyone's reply or mark with it.
- A hire can add up to 100 questions and 100 replies a day, not counting those that have been deleted.
  Staff have no limit.

### Merged threads
- Only orientation staff can merge or separate. Neither deletes a question, reply, pin or mark, or moves
  one to another day.
- A duplicate's main thread always exists, isn't itself a duplicate, and isn't taken down. So a merge
  brings along the duplicates of the thread that's merged, taking down a duplicate separates it first,
  and taking down a main thread separates all of its duplicates.
- Taking a thread down never makes a retired thread current. If a main thread was retired, each of its
  duplicates is then retired by itself, on that date and for the earlier reason, never the take-down's.
  Each is restored alone.
- A merge is refused if the two are the same thread, if either is retired or already a duplicate, or if
  either question has changed since staff read it.
- A person's marks count once at most in a merged thread, on the day of their earliest. If they asked
  one of its questions they can't mark it, and their marks in it neither count nor show.
- New marks go on the main thread, and taking one back removes all of that person's marks in the merged
  thread. After separating, every remaining mark counts where it was made, on its own day.
- A duplicate is frozen as a retired thread is. It's retired and restored with its main thread, and never
  alone.
- While a thread has duplicates it can't be deleted, and a hire can't reword it.

### Searching
- Names only add to a search. A thread whose question and replies have all of the words is always found,
  whoever wrote them and whatever is hidden.
- A search never brings the warning that text may not have been saved. A reply or a question does.
- A thread is listed and counted once, however many of its names and words match.

### Privacy
- No hire but its asker is sent any word of a thread that's taken down, by any route, even if they
  replied to it or marked it. It's in none of their lists, totals, searches or suggestions, and its link
  answers as a deleted question's does.
- No screen says who marked a thread, apart from your own marks.
- If you hide your name on a question, other hires aren't shown it there or on your replies to it.
  Orientation staff are. Nor does another hire's search find your name in either place.
- Nor are other hires shown that question's date, or anything that follows from your start date but
  its day. That includes its link, its place in a list, the times and days of all of its replies, and
  the date on which it was retired. Merged threads are retired together, so one hidden name among them
  hides that date on all. So does one on a duplicate that a take-down has left retired.
- Hires aren't shown when a merge happened.
- Only you and orientation staff see your email address, or what you tell staff about your start date.

## Other rules that you'd notice
- The start date is day 1, and each calendar day adds one, weekends included.
- People can post before they start, once they have a start date. All of that time is one stage,
  "Before day 1".
- Retired threads stay in the chart, unless staff leave them out with its filter.
- Days change at midnight in one time zone for the whole company. It's UTC until staff choose another,
  and changing it doesn't move what's already filed. Only a reply that the first two releases saved
  takes its day from the zone that's chosen now.
- "Around today" is from two days before your day to two days after it. The coming week is the seven
  days after your day, so before you start it's your first week.
- An earlier hire is someone whose start date is before yours. Questions from those who started with
  you or after you are listed apart. A question whose name is hidden from you is always listed with the
  earlier hires', since the other list would tell you when its writer started. A line under the heading
  says so whenever that list shows one, or shows a thread with such a duplicate from around today. Staff
  see every name, so their lists go by start dates alone, and have no such line.
- Threads that tie in a hire's list go newest first, and then come those with hidden names, in an
  order that means nothing. On the staff's desk, the oldest go first.
- Your own questions aren't on your front page. They're under "Yours", with your marks.
- A thread can have several pinned answers. They're shown first.
- A mark that you take back and make again is a new mark, on the day that you've reached by then.
- A retired thread says why it was retired, and can still be opened by its link or found with the
  "Retired" filter.
- Staff can take down a current thread or a retired one, with a reason. They and its asker find it where
  they'd find a retired one, and see that it was taken down and why. That replaces any earlier reason.
  "Restore" is refused if the thread was taken down after the screen showed it as retired.
- While a thread is down, other hires can't delete their replies to it. A screen that's behind can still
  take back their mark, and is answered as it would be for a deleted question.
- The search under "Questions", and the one for a thread to merge into, need every word. Each may be any
  part of the question, a reply, or the name of someone who asked or replied, whatever its case or
  accents. A deleted reply doesn't count, and someone whose account is disabled is still found.
- A search may have up to 200 characters, in any script. Beyond that, both boxes keep the text, list
  nothing and say so.
- Suggestions, for a new question or a merge, go by titles alone, a duplicate's included, and leave out
  retired threads. The same title comes first, whatever its case, accents, spacing or punctuation. Then
  come those that share the most words, and then the most marked.
- Punctuation never hides a shared word, and "Wi-Fi" is also "WiFi". Common English words aren't counted.
  A two-letter word is counted if both titles write it in capitals, or if its script has no capitals.
- A name is hidden only on its own thread. On a reply to the rest of a merged thread it's shown, and
  found by a search, since a name that vanished at a merge would say who asked. A duplicate's page tells
  its hidden asker so.
- A duplicate keeps its link, words, day and replies. Its page links to the main thread and shows that
  thread's pinned answers, but no marks. If they're retired it says why, and leaves the date to the main
  thread's page. Under "Yours" it's labeled as merged, and has the main thread's pinned answer.
- A main thread's page links to its duplicates under "Also asked as", lowest day first, and its card
  names each of their days once.
- Lists, totals, suggestions, the desk and the threads behind a bar have the main thread in place of its
  duplicates, once, with its own day, topic, replies, pins and age. It matches a search if one of its
  threads has all of the words, names included, and a range of days if one was asked in it. The calendar
  counts it once on each such day.
- Whether a merged thread is unanswered goes by its main thread's own asker and replies. A duplicate's
  asker who replies there counts as anyone does.
- The chart keeps every question on its writer's day, and has only the marks that count. Its filters go
  by the main thread's topic, and by whether that's retired.
- People counts only the marks that count, so that it agrees with the chart. A new start date refiles
  the others too.
- On the front page, a merged thread is around today if any of its questions would be, and with the
  earlier hires' if any would be there. It's in the coming week on the first day that has one, and under
  "You've been there" if one is from a day that you've passed and the main thread is unanswered. It takes
  the best place that any would have in that list, counting all its marks. It's off your front page if
  you asked one of them.
- A question that isn't in a list can't win its merged thread a better place there. If an earlier hire
  asked it a day after yours, and someone who started with you asked it on your very day, it's with the
  earlier hires' questions, and is placed by the earlier hire's.
- "Separate" makes a duplicate current, even if its main thread is retired. It's refused if the
  duplicate has gone to another main thread since the screen showed it.
- Links from the first release, which had the time of asking in them, still open their threads. That
  release's threads from one date are listed in no particular order.
- The staff's desk lists a current thread as getting old once it was asked over 180 days ago. "Still
  right", on that list or on the thread's page, takes it off until over 180 days after the date on which
  that was last pressed. It's refused on a retired thread, and changes nothing that hires see, nor the
  chart.
- Unless the asker's name is hidden, a question or a reply shows its writer's day and when it was
  written, so start dates aren't secret inside the forum.
- Inviting someone again before they've accepted replaces their link, name and role, and their start
  date if one is given.
- A hire can ask staff to correct their start date. They have one request at a time, and are shown if
  it was declined.
- A start date has to be in the years 1950 to 2100.

### Limits that the owner has accepted
- Other hires see no dates on a thread with a hidden name, so they can't tell how old its answers are.
- A hidden name isn't anonymity. The question's day is shown, and anyone who's watching sees it arrive
  or be refiled, so someone who knows when you started may guess.
- Staff may be able to work out who made a mark. The chart gives each mark's thread and day, and People
  gives everyone's day and number of marks.
- Someone who watches a count change at a merge may guess who marked or asked.
- A reply or a mark from a screen that's a moment behind may land just after a rewording. That screen
  then shows the new words, and they can take it back.
- Staff may reword their own questions, even under other people's replies and marks.
- The daily limit only slows a flood. A thread's page and a search read every reply, and both fail at
  about 10,000 of the longest on one thread, which takes one hire three months. The "Take down" button
  goes with that page.
- A search finds a hidden name only for staff and the asker, so they can get more results than another
  hire does. A card doesn't say what matched.
- A duplicate's pinned answers aren't shown on its main thread.
- On a duplicate's page, the main thread's hidden asker is "The asker".
- Duplicates don't count as marks in a list's order.
- Each list on the desk shows 30 threads at most.
- A name can't be changed after joining.
- The calendar opens at the reader's day, even if that sheet is empty.
