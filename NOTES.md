# Notes

## Open questions
The brief is silent on these. Each says what the app does today.

- **Do weekends count as days?** They do. The start date is day 1, and each calendar day adds one.
- **Who gives a newcomer their first start date?** Orientation staff do, since choosing your own would
  be a way to change it. Someone who joins by themselves can only suggest one.
- **Does a retired thread still count in the chart?** It does, since the confusion was real and the
  brief says that each mark is charted. Staff can leave retired threads out with a filter.
- **Can people post before they start?** They can, once they have a start date. All of that time is
  one stage, "Before day 1".
- **Where does a question with a hidden name go on the front page?** With the earlier hires', even if
  its writer started with you. That keeps the writer's start date hidden, though the heading is then
  a little loose.
- **Is a hidden name worth a thread with no dates?** Other hires see none on it, even on its replies, so
  they can't tell how old an answer is. Showing them would let any later hire work out who asked.
- **Should a hidden name hold against someone who's watching?** It doesn't. They see the question arrive
  on its writer's day, or move when that person's start date does. Holding such questions back for a
  few days would blur the first, and delay their answers.
- **May staff work out who made a mark?** They often can. The chart gives each mark's thread and day,
  and People gives everyone's day and number of marks. Leaving out the threads behind a small bar would
  hide more, and tell staff less.
- **Can an asker reword a question that others have answered or marked?** They can, until an answer is
  pinned. The replies and marks stay, even a reply from staff, and only the thread's own page says
  "Edited". The words could be fixed from the first reply or mark instead, typos and all.
- **Can a reply be changed once its thread is retired?** Its author can still edit or delete it, unless
  it's pinned. It could be frozen, as the question is.
- **Can staff take down a question that shouldn't be there?** They can only retire it, and every hire
  can still read it under "Retired". Its asker can't then hide their name on it either.
- **How does a thread leave the desk's "Getting old" list?** Only by being retired. The list shows 30,
  so once that many are old but still right, the rest never come up. Staff could mark one as checked.
- **Is 100 questions and 100 replies a day the right limit for a hire?** It's there to stop a flood. A
  thread's page and a search still read every reply, and both fail at about 10,000 of the longest on one
  thread, which takes one hire three months. Staff can disable an account, but not clear up after it.

## Rules that must always hold

### Who may see and do what
| Who | May |
|-|-|
| A visitor | Sign in or create an account. They see nothing else. |
| Someone with an account but no start date | Tell staff when they start. They see nothing of the forum. |
| A hire, who is anyone with a start date | Read every thread, ask, reply, and mark that they wondered the same. Edit or delete what they wrote. |
| Orientation staff | Read and reply, pin answers, retire threads, delete replies, see the chart, invite hires, and set start dates and the time zone. They ask and mark only if they have a start date too. |
| An admin | Do all that staff do, and give out roles. |

### Days
- A question is filed under the day that its writer had reached when they asked it.
- A mark is charted on the day that its own reader had reached when they made it, and not on the
  question's day.
- Only orientation staff can set or change a start date.
- Changing a start date refiles all of that person's questions and marks at once, and nobody else's.
- Nothing can be backdated. The date of a question or a mark never changes.

### Marks
- A person's mark counts once for each thread. Marking it again changes nothing, not even its day.
- Nobody marks their own question, and nobody makes or takes back someone else's mark.

### Threads
- Nobody writes in someone else's name, or changes someone else's words.
- Only orientation staff can pin or unpin an answer, and retire or restore a thread.
- A hire can't change or delete an answer while it's pinned, or reword the question above it. They can
  still hide their name or change the topic. A pin is refused if the answer or its question has changed
  since staff read them.
- Only orientation staff can put words under their badge. Someone who has left the staff can delete a
  reply that they wrote then, but can't edit it.
- A retired thread takes no new replies or marks, and is on nobody's front page.
- Deleting a question never takes anyone's reply or mark with it.
- A hire can add up to 100 questions and 100 replies a day, not counting those that have been deleted.
  Staff have no limit.

### Privacy
- No screen says who marked a thread, apart from your own marks.
- If you hide your name on a question, other hires aren't shown it there or on your replies to it.
  Orientation staff are.
- Nor are other hires shown that question's date, or anything that follows from your start date but
  its day. That includes its link, its place in a list, the times and days of all of its replies, and
  the date on which it was retired.
- Only you and orientation staff see your email address, or what you tell staff about your start date.

## Other rules that you'd notice
- Days change at midnight in one time zone for the whole company. It's UTC until staff choose another,
  and changing it doesn't move what's already filed. Only a reply that the first two releases saved
  takes its day from the zone that's chosen now.
- "Around today" is from two days before your day to two days after it. The coming week is the seven
  days after your day, so before you start it's your first week.
- An earlier hire is someone whose start date is before yours. Questions from those who started with
  you or after you are listed apart. A question whose name is hidden from you is always listed with the
  earlier hires', since the other list would tell you when its writer started.
- Threads that tie in a hire's list go newest first, and then come those with hidden names, in an
  order that means nothing. On the staff's desk, the oldest go first.
- Your own questions aren't on your front page. They're under "Yours", with your marks.
- A thread can have several pinned answers. They're shown first.
- A mark that you take back and make again is a new mark, on the day that you've reached by then.
- A retired thread says why it was retired, and can still be opened by its link or found with the
  "Retired" filter. Its question can't be edited or deleted until it's restored.
- Links from the first release, which had the time of asking in them, still open their threads. That
  release's threads from one date are listed in no particular order.
- The staff's desk lists a thread as getting old once it was asked over 180 days ago.
- Unless the asker's name is hidden, a question or a reply shows its writer's day and when it was
  written, so start dates aren't secret inside the forum.
- A hidden name isn't anonymity. The question's day is shown, and anyone who's watching sees it arrive
  or be refiled, so someone who knows when you started may guess.
- Inviting someone again before they've accepted replaces their link, name and role, and their start
  date if one is given.
- A hire can ask staff to correct their start date. They have one request at a time, and are shown if
  it was declined.
- A start date has to be in the years 1950 to 2100.
