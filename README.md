# On Your Twelfth Day

A forum for new hires that lines up threads by days since starting. Your front page shows what earlier hires asked around your day, and what's coming in the next week. You can ask, reply, mark that you wondered the same, or search by words and people's names. Orientation staff pin answers, merge duplicate questions, retire outdated threads or say that they're still right, take down those that shouldn't be read, set start dates, and see a chart of the days on which confusion peaks. [NOTES.md](NOTES.md) has the rules.

## Starting it

    ADMIN_EMAIL=you@example.com ADMIN_PASSWORD=choose-a-password stet run --watch

Open http://127.0.0.1:8081 and sign in. Under People, choose the company's time zone, and invite hires with their start dates. `stet run` prints the mail that it would send, with each invitation's link. It needs Node 22.15 or later, as do the tests.

People can also create their own accounts, and then see nothing until staff confirm a start date. To allow only invitations, edit share/joining.stet. Admins give roles, and can demote or disable each other.

    stet test --scripts    # runs the tests, and opens the built page in Chromium
    stet prove             # proves the claims
    stet accept            # records the saved types, after they change

## What's proved
The proofs trust Stet's own store and accounts, and say nothing of a call that panics. They're about the server, and not about what the page sends or draws. These steps around them are only tested:
- Finding today's date in the company's time zone.
- Telling whether a reader is staff, a hire or neither. The rules on hidden names and threads that are taken down rely on that.
- Passing a request on to the proved code, and its answer back, except where a rule below says otherwise.

**No mutation can break these,** and they're also checked on every save (src/rules.stet):
- Only orientation staff can change a start date or the time zone, pin or unpin an answer, merge or separate threads, retire, take down or restore a thread, or say that it's still right. Only they can set someone else's name, or answer someone else's request about a start date.
- A question, reply or mark is saved in its maker's name with the current date, and keeps both.
- Nobody rewords another's question or reply, or deletes another's question or mark. A hire can't change or delete a pinned answer, or put words under the staff's badge.
- A hire can't reword a question that has someone else's reply or mark, a pinned answer, or duplicates.
- Nobody marks their own question, or the thread that it's merged into. A retired thread or a duplicate takes no new replies or marks.
- On a retired thread or a duplicate, nobody can edit a reply, or edit or delete the question. The asker's name can still be hidden or shown.
- No reply or mark is left without its thread.
- A change that merges or separates changes no question, reply, pin, mark or start date.
- A duplicate's main thread exists, isn't a duplicate, and isn't taken down. A duplicate is never retired or taken down by itself.
- A change that takes a thread down makes no retired thread current, counting a duplicate as retired with its main thread.
- A hire can't add a question if they already have 100 from that date, and the same goes for replies. That count, and finding a question's pinned answers, use indexes whose keys are only tested.

**A valid request is accepted, and no other is** (src/changes.stet). That's proved of asking, replying, editing or deleting either, marking, taking a mark back, pinning, merging, separating, retiring, taking down, restoring and "Still right".
- Each saves what was asked for, and an edit is labeled as one. A change to one question leaves other questions alone, apart from a take-down's duplicates, and the same goes for replies and marks.
- A hire can mark any current main thread unless they asked one of its questions. If they've already marked it or one of its duplicates, that changes nothing, and taking a mark back removes all of those. A second mark on one thread can't even be stored, since the thread and the reader are its key.
- A merge brings along the first thread's duplicates, and a take-down separates the thread from all others. If it was retired, each of its duplicates is then retired by itself, with that day's date and the earlier reason.
- Merging, separating, taking a thread down, restoring it and "Still right" change no question, reply, pin or mark, and move none of the questions or marks to another day.
- Staff can set the start date of anyone who has an account, unless their screen is out of date. Setting a date or approving a request saves the date that they chose, and changes nobody else's. Which requests are open for approval, and an invitation's start date, are only tested.
- Setting a start date refiles all of that person's questions and marks, and nobody else's.

**In a merged thread, a person's marks count once at most,** on the day of their earliest, and not at all if they asked one of its questions (src/facts.stet and src/duplicates.stet). That's proved of the count and of your own mark on a card or a page, and of the chart. A duplicate is sent with no marks. The list of marks under "Yours", and their number under People, are only tested.

**The chart** is proved all the way from what's saved to what the server sends, and staff always get one (src/confusion.stet). Under any filter, which goes by the main thread, each bar has just the questions asked on their writers' day and the marks that count on their readers' day, each once, and the rest are counted as later. The peaks, and the threads behind a bar, are only tested.

**The front page** is proved all the way too, and everyone with a start date gets one (src/front_page.stet).
- Nothing on it is retired or a duplicate, or has a question of the reader's.
- The coming week is just the seven days after the reader's, and "around today" is two days either side.
- Each list shows only threads that belong in it, and its total counts all that do. A merged thread belongs wherever one of its questions would, but in just one list around today, and on just its first day in the coming week. How many threads a list has room for, which it picks if there are more, their order and the week's calendar dates are only tested.

**A question is unanswered** until it has a pinned answer, or a reply from someone other than its asker (src/facts.stet). That's proved of "You've been there", and of the totals of the desk's "Unanswered" and "No pin" (src/desk.stet). Every current thread that isn't a duplicate and has no pinned answer is counted in just one of those two. Which 30 each of them shows, and the "Unanswered" filter, are only tested.

**A thread that's taken down** (src/reading.stet):
- Staff and its asker get its card, question and replies, and any other hire is refused all three. The threads that a hire's lists and searches are chosen from leave it out. Their changes to it are refused too, apart from taking back a mark.
- That the queries send nothing else of it, and that each refusal is the one for a deleted question, are only tested.

**A thread is due for checking** just when it's current, isn't a duplicate, and over 180 days have passed both since it was asked and since it was last found right (src/reading.stet). For a hire, none is ever due. Showing that on a thread's page, and the desk's list of those threads, are only tested.

**A search** (src/reading.stet and src/browse.stet):
- A thread matches just when each word is in its text, or in the name of someone who asked it or replied to it. An asker's name doesn't count if it's hidden from the reader. So names only ever add matches.
- No page of results under "Questions" has a thread twice.
- That the results are the threads that match is only tested. So are splitting a search into words, gathering a thread's text, ignoring case and accents, the filters, total and calendar, and what the page does with a search of over 200 characters.

**A hidden name** (src/privacy.stet and src/reading.stet):
- Another hire gets the same card for the question whoever asked it and on whatever date, as long as it's filed under the same day. The facts that place it in their lists are the same too, and so are those of any thread that it's merged with. The exception is a merged thread's count of marks, which leaves out its askers' marks, and so can hint at who asked.
- The asker's replies to it reach other hires with no name or role.
- Asking the question, or replying to it, doesn't let another hire find it by the asker's name. That stops at the one thread: if the asker has replied to another that it's merged with, a search for their name lists the merged thread.
- Other hires aren't shown when a reply to it was written, though replies are listed oldest first. Nor are they shown the date on which it was retired, there or on any thread that it's merged with. If a take-down has left it retired, that goes for the threads that were retired with it too.
- The proofs take the ids of threads and replies as given. That an id says nothing of the time, that a list's order depends only on those facts, and that no refused change names the asker, are only tested.

## What's only tested
Everything else, including all of the page, suggestions, what a duplicate and its main thread show of each other, the rest of the staff's desk, invitations and roles. Scenes open the page as several people, and read back its lists, counts and bars. They also cover screens that are out of date, calls at the same time, lost replies, crashes, midnight, and starting on earlier releases' data.

Generated histories are played on the server and on a plain model (src/model.tests). People ask, hide their names, change topics, reword, delete, reply and mark, while staff merge, separate, retire, take down, restore, and change start dates and the time zone. The chart is compared under each kind of filter, and so are each hire's front page, list of questions, searches and "Yours", in order, and each thread's duplicates, its count of marks, and its replies with their days. Smaller models do the same for "Getting old", for unanswered questions as replies are added, deleted and pinned (src/desk.tests), and for suggestions (src/similar.tests). Suggestions are also tried with every mark of punctuation in Unicode, and both search boxes with drawn lengths and scripts.

A search sends thousands of made-up requests, and fails if one breaks a rule or panics. It gets every mutation to save but `reset/set_password`, which needs a code from a mail, and which scenes cover.

For privacy, tests play a scene twice with a different secret, and check that no route tells an outsider apart: who marked a thread, who is behind a hidden name and its replies, when such a question was asked, answered, merged and retired, and by someone with which start date, an email address, that a thread which was taken down was ever there, that staff found one still right, or, for someone with no start date, that anything was asked. They compare what can be seen afterward, and not what someone saw by watching.

A list looks through every thread each time. Measured by hand with 5,000 threads, 15,000 replies and 45,000 marks, the lists took up to 11 ms, the chart 16 ms and People 5 ms. With those threads and replies and no marks, a search took about 25 ms, of which names were 8. "Yours" took 18 ms for someone who had marked every one of them. With the threads merged in tens, or all into one, the chart took 44 ms and nothing else over 28 ms. Suggestions among 5,000 titles of nine words took 17 ms, and taking down a retired thread with 4,999 duplicates took 60 ms.

## Reading the code
Start at src/state.stet, which has the saved data and names its parts. No day is ever saved, and src/filing.stet says why. A merge saves only which thread is whose duplicate, and src/duplicates.stet works out the rest. Claims are written in the words of src/facts.stet. The other files in src/ export what the screens in site/src/ call, and share/ has what both sides use.

The page uses Stet's look, data table, pagination, dialogs, menus, tabs, toasts, tooltips and combobox. Threads are cards and not a data table, since they're read as prose, and similar questions are links beside the form and not a combobox, since picking one doesn't fill in the field. The search in "Merge" has the combobox's list under a field of its own, since the combobox's can't be a search field, and the page would take its text for unsaved work. Stet has no part for charts, so that's drawn here.

## Putting it online
Stet's pages are experimental.

For a hosting service, run `stet release --verify --target x86_64-linux-gnu` and then `stet deploy docker`, which adds a Dockerfile and out/backup. Ship everything in out/, and give it these settings. `stet doc DEPLOY BACKUPS` has the rest.
- The first start on either of the first two releases' data takes the time out of the ids of threads and replies. Back up before it, since those releases can't read the data afterward.
- Data from before threads could be taken down opens as it is. Back it up too, since those releases refuse it once staff have used "Take down" or "Still right". Don't force one to start, or it would show everyone what was taken down.
- Data from before threads could be merged opens as it is too. Those releases refuse it while any thread is merged, and forcing one to start would lose the merges.
- Data from before a take-down kept duplicates retired opens as it is too, and those releases may refuse it afterward. A duplicate that one of them made current stays so, until staff retire it.
- HOST=0.0.0.0 serves other machines, and PORT is 8080 by default. HOSTS lists the names that people call it by, separated by commas, such as notes.example.com or a router's nas.lan or nas.fritz.box. The server refuses any other, apart from an address or a local name such as localhost.
- STET_BEHIND_PROXY=https says that a proxy in front of it handles TLS. With no proxy, as on a local network, set it to `none`. Passwords and cookies then travel unencrypted.
- DATA is the folder that it saves in, which has to be on a disk that lasts. After the first start, set DATA_THERE=1, so that it won't start empty if that disk is missing. Back it up with `out/backup --from FOLDER --to NEW_FOLDER`, and never with cp.
- ADMIN_EMAIL and ADMIN_PASSWORD add an admin. Use an address that's yours, since its mail can reset the password. If no admin can sign in, a new address adds another.
- SMTP is the mail relay's HOST:PORT, and SMTP_LOGIN is user:password@HOST if it needs a login. MAIL_FROM is the sender's address, and SITE_URL is where a mail's links lead. Without these, nobody can join or be invited. To try a built server on your own machine, SMTP=log prints the mail.
