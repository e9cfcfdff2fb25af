# Notes

## Open questions
There are none.

## Rules that must always hold

### Who may see and do what
| Who | May |
|-|-|
| A visitor | Sign in or create an account. They see nothing else. |
| Someone with an account but no start date | Tell staff when they start. They see nothing of the forum. |
| A hire, who is anyone with a start date | Read, ask, reply, and mark that they wondered the same. Edit or delete what they wrote. |
| Orientation staff | Read and reply. Only they can pin or unpin an answer, merge or separate threads, retire, take down or restore a thread, say that it's still right, delete someone else's reply, see the chart, invite hires, or set a start date or the time zone. They ask and mark only if they have a start date too. |
| An admin | Do all that staff do, give out roles, and demote or disable another admin. |

### Days and marks
- A question is filed under the day that its writer had reached when they asked it. A mark is charted on
  the day that its own reader had reached when they made it. Neither can be backdated, or get a new date.
- A new start date refiles all of that person's questions and marks at once, and nobody else's. Nothing
  else moves one to another day.
- A person's mark counts once for each thread, and marking it again changes nothing, not even its day. In
  a merged thread, only their earliest counts.
- Nobody marks their own question, or the thread that it's merged into. Marks that they made before the
  merge neither count nor show.
- Nobody makes or takes back someone else's mark.

### Questions and replies
- Nobody writes in someone else's name, or changes someone else's words.
- A hire can't reword a question's title or details while it has someone else's reply or mark, a pinned
  answer, or duplicates. They're told why, and that they can add a reply instead. They can still change
  the topic, and hide or show their name.
- A question can't be deleted while it has a reply, a mark or duplicates.
- A hire can't change or delete an answer while it's pinned. A pin is refused if the answer or its
  question has changed since staff read them.
- Only orientation staff can put words under their badge. Someone who has left the staff can delete a
  reply that they wrote then, but can't edit it.
- A question is unanswered while it has neither a pinned answer nor a reply from someone other than its
  asker. A merged thread goes by its main thread's own asker and replies. That decides "Unanswered", on
  the desk and in the filter, and "You've been there". Every other current thread with no pinned answer
  is counted under "No pin", unless it's a duplicate.
- A hire can add up to 100 questions and 100 replies a day, not counting those that have been deleted.
  Staff have no limit.

### Retiring, taking down and merging
- A retired thread or a duplicate is frozen. It takes no new replies or marks, and nobody can edit a reply
  to it, though one can be deleted. Its asker can hide or show their name, and can't change anything
  else or delete it.
- A retired thread is on nobody's front page, and one that's taken down counts as retired everywhere.
- Retiring, taking down, merging and separating delete no question, reply, pin or mark. A restored thread
  is current again with all of them, and after separating, each mark counts where it was made.
- A duplicate is retired and restored with its main thread, and never alone.
- A duplicate's main thread always exists, isn't itself a duplicate, and isn't taken down. So a merge
  brings along the duplicates of the thread that's merged, and a take-down separates its thread from all
  others.
- Taking a thread down never makes a retired thread current. If a main thread was retired, each of its
  duplicates is then retired by itself, on that date and for the earlier reason, never the take-down's.
  Each is restored alone.
- A merge is refused if the two are the same thread, if either is retired or already a duplicate, or if
  either question has changed since staff read it.
- New marks go on the main thread, and taking one back removes all of that person's marks in the merged
  thread.

### Searching
- A search lists a thread, once, just when each word is some part of its question, a reply, or the name
  of someone who asked or replied, whatever its case or accents. A merged thread needs all of the words
  in one of its threads. Someone whose account is disabled is still found.
- A search never brings the warning that text may not have been saved.

### Privacy
- No hire but its asker is sent any word of a thread that's taken down, by any route, even if they
  replied to it or marked it. It's in none of their lists, totals, searches or suggestions, and its link
  answers as a deleted question's does.
- No screen says who marked a thread, apart from your own marks.
- If you hide your name on a question, only you and orientation staff are shown it there or on your
  replies to it, or can find the thread by it. It's hidden only on that thread. On a reply to the rest of
  a merged thread it's shown and found, since a name that vanished at a merge would say who asked, and a
  duplicate's page tells its hidden asker so.
- Nor are other hires shown that question's date, or anything that follows from your start date but its
  day. That includes its link, its place in a list, the times and days of all of its replies, and the
  date on which it was retired.
- Threads that are retired together share a date, so one hidden name among them hides it on all. That
  goes for a merged thread, and for a take-down: while one has left a hidden name retired, other hires
  see no date on the threads that were retired with it, and nor does the main thread's asker on theirs.
- Hires aren't shown when a merge happened.
- Only you and orientation staff see your email address, or what you tell staff about your start date.

## Other rules that you'd notice

### Days and people
- The start date is day 1, and each calendar day adds one, weekends included. It has to be in the years
  1950 to 2100.
- People can post before they start, once they have a start date. All of that time is one stage,
  "Before day 1".
- Days change at midnight in one time zone for the whole company. It's UTC until staff choose another,
  and changing it doesn't move what's already filed. Only a reply that the first two releases saved
  takes its day from the zone that's chosen now.
- Unless the asker's name is hidden, a question or a reply shows its writer's day and when it was
  written, so start dates aren't secret inside the forum.
- A hire can ask staff to correct their start date. They have one request at a time, and are shown if
  it was declined.
- Inviting someone again before they've accepted replaces their link, name and role, and their start
  date if one is given. Once they've joined, their name is fixed.

### The front page
- "Around today" is from two days before your day to two days after it. The coming week is the seven
  days after your day, so before you start it's your first week.
- An earlier hire is someone whose start date is before yours. Questions from those who started with
  you or after you are listed apart. A question whose name is hidden from you is always listed with the
  earlier hires', since the other list would tell you when its writer started. A line under the heading
  says so whenever that list shows one, or shows a thread with such a duplicate from around today. Staff
  see every name, so their lists go by start dates alone, and have no such line.
- Your own questions aren't on your front page, and nor is a thread that one is merged into. They're
  under "Yours", with your marks.
- A merged thread is around today if any of its questions would be, and with the earlier hires' if any
  would be there. It's in the coming week on the first day that has one, and under "You've been there"
  if it's unanswered and one is from a day that you've passed. It takes the best place of those of its
  questions that belong in that list, counting all of its marks.

### Lists, searches and the chart
- Threads that tie in a hire's list go newest first, and then come those with hidden names, in an
  order that means nothing. On the staff's desk, the oldest go first. The first release's threads from one
  date are in no particular order.
- Lists, totals, suggestions, the desk and the threads behind a bar have the main thread in place of its
  duplicates, once, with its own day, topic, replies, pins and age. It's in a range of days if one of its
  questions was asked in it, and the calendar counts it once on each such day.
- A search may have up to 200 characters, in any script. Beyond that, both boxes keep the text, list
  nothing and say so.
- Suggestions, for a new question or a merge, go by titles alone, a duplicate's included, and leave out
  retired threads. The same title comes first, whatever its case, accents, spacing or punctuation. Then
  come those that share the most words, and then the most marked.
- Punctuation never hides a shared word, and "Wi-Fi" is also "WiFi". Common English words aren't counted.
  A two-letter word is counted if both titles write it in capitals, or if its script has no capitals.
- A new question gets up to four suggestions. "Merge" lists up to ten threads, and each list on the desk
  up to 30.
- The desk lists a current thread as getting old once it was asked over 180 days ago. "Still right", on
  that list or on the thread's page, takes it off until over 180 days after the date on which that was
  last pressed. It's refused on a retired thread, and changes nothing that hires see, nor the chart.
- The chart has every question on its writer's day, but only the marks that count, as People does. Its
  filters go by the main thread. Retired threads stay in it unless staff leave them out.

### Threads
- A thread can have several pinned answers. They're shown first.
- Staff may reword their own questions, even under other people's replies and marks.
- A mark that you take back and make again is a new mark, on the day that you've reached by then.
- A retired thread says why it was retired, and can still be opened by its link or found with the
  "Retired" filter.
- Staff can take down a current thread or a retired one, with a reason. They and its asker find it where
  they'd find a retired one, and see that it was taken down and why. That replaces any earlier reason.
  "Restore" is refused if the thread was taken down after the screen showed it as retired.
- While a thread is down, other hires can't delete their replies to it. A screen that's behind can still
  take back their mark, and is answered as it would be for a deleted question.
- A duplicate keeps its link, words, day and replies. Its page links to the main thread and shows that
  thread's pinned answers, but no marks. If they're retired it says why, and leaves the date to the main
  thread's page. Under "Yours" it's labeled as merged, and has the main thread's pinned answer.
- A main thread's page links to its duplicates under "Also asked as", lowest day first, and its card
  names each of their days once.
- "Separate" makes a duplicate current, even if its main thread is retired. It's refused if the
  duplicate has gone to another main thread since the screen showed it.
- Links from the first release, which had the time of asking in them, open their threads.

### Limits that the owner has accepted
- A hidden name isn't anonymity. The question's day is shown, and anyone who's watching sees it arrive
  or be refiled, so someone who knows when you started may guess. Someone who watches a count change at
  a merge may also guess who marked or asked.
- Staff may be able to work out who made a mark. The chart gives each mark's thread and day, and People
  gives everyone's day and number of marks.
- A reply or a mark from a screen that's a moment behind may land just after a rewording. That screen
  then shows the new words, and they can take it back.
- The daily limit only slows a flood. A thread's page, with its "Take down" button, and a search read
  every reply. Both fail at about 10,000 of the longest on one thread, which takes one hire three months.
