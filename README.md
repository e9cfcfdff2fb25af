# On Your Twelfth Day

This is a forum for a company's new hires. It files each question under the day that its writer had reached, so that on your twelfth day you meet what others asked on theirs. Your front page shows what earlier hires asked around your day, and what's coming in the next week. You can ask, reply, search, or mark that you wondered the same thing.

Orientation staff look after it. They set start dates, pin answers, merge duplicate questions, and retire or take down threads. They also have a chart of the days on which confusion peaks. [NOTES.md](NOTES.md) has the rules.

## Trying it
You need Stet, and Node 22.15 or later.

1. Start the forum from this folder, and leave it running.

       ADMIN_EMAIL=you@example.com ADMIN_PASSWORD=choose-a-password stet run

2. Once it says "ready", open http://127.0.0.1:8080, and sign in with that address and password.
3. Go to "People". Days are counted in UTC, so if you're elsewhere, press "Change time zone" and choose yours.
4. Press "Invite someone", and invite Ann at ann@example.com, with yesterday as her start date. Then invite Bo at bo@example.com, with today as his. No mail is sent, and each invitation's link is printed in the terminal instead.
5. Open Ann's link, set a password, press "Sign in with it", and sign in as her. Press "Ask a question", and post "Where do I park?". It's filed under day 2.
6. Open Bo's link, and sign in as him in the same way. His front page says "On your first day", and has Ann's question under "What earlier hires asked around day 1".

The forum saves everything in the folder data/, so stop it and delete that to start afresh.

People can also create their own accounts, and then see nothing until staff confirm a start date. To allow only invitations, edit share/joining.stet.

## What's proved
The proofs are about the server. They trust Stet's own store and accounts, and say nothing of a call that panics.

- **No change can break the rules in src/rules.stet,** which are also checked on every save. For example, only staff can set a start date, pin, merge or retire. Nobody can post in another's name, reword what another wrote, or backdate a question, a reply or a mark.
- **A valid change to a thread, a reply or a mark is accepted and saved,** and any other is refused.
- **A new start date refiles all of that person's questions and marks,** and nobody else's.
- **Each bar of the chart is right under any filter.** It counts each question on its writer's day, and each mark on its reader's.
- **In a merged thread, a person's marks count once at most,** on a card and in the chart. An asker's don't count.
- **Each list on the front page shows only threads that belong in it,** and its total counts all that do.
- **The desk's totals for "Unanswered" and "No pin" are right,** and so is the test of whether one thread is getting old.
- **Other hires are refused a thread that's taken down,** and it's not among those that their lists are chosen from.
- **A thread matches a search just when each word is in its text, or in a name that it shows the reader.** No page of results under "Questions" has a thread twice.
- **A hidden name stays off its thread's card and replies.** Another hire gets the same card whoever asked and on whatever date, as long as it's filed under the same day. The exception is a merged thread's count of marks, which can hint at who asked. Nor are they sent the name on the asker's replies, the time of any reply, or the date of its retirement.

## What's only tested
Everything else is only tested, and these parts matter most.

- **The page has no proofs,** and nor has most of the code that passes a request to the proved code and its answer back.
- **The proofs take some facts as given.** Those are today's date, whether a reader is staff, and the indexes that find pinned answers and count a day's posts.
- **No list's order is proved,** nor which threads it picks when it's short of room.
- **Some lists have no proof of their own.** They are suggestions, "Yours", "Getting old", "People", the chart's peaks, and the threads behind a bar.
- **A search's results aren't proved to be the matches.** Nor is anything proved of splitting words, gathering a thread's text, case, accents or the filters.
- **Privacy as a whole isn't proved.** Only tests show that no id, order, refusal or other query gives away a hidden name, who made a mark, or a thread that's taken down.
- **Invitations, roles and opening old data have no proofs.**

The tests open the page as several people and read it back, and they also try stale screens, simultaneous calls and crashes. Generated histories are played on both the server and a plain model, and thousands of made-up requests try to break a rule. For privacy, a scene is played twice with a different secret, and an outsider has to get the same answers afterward.

Each list looks through every thread. Measured by hand with 5,000 threads and 18,000 replies, a list or the chart took up to 40 ms, and a search about 60.

## Working on it

    stet test --scripts    # runs the tests, and opens the built page in Chromium
    stet prove             # proves the claims
    stet accept            # records the saved types, after they change

To see your edits as you make them, start the forum with `stet run --watch`, and open port 8081. The links that it prints still say 8080, where the page is then blank, so change their port too.

Start at src/state.stet, which has the saved data and names its parts. No day is ever saved, and src/filing.stet says why. A merge saves only which thread is whose duplicate, and src/duplicates.stet works out the rest. What a reader is shown comes from src/reading/, and claims are written in the words of src/facts.stet. The files that src/routes.stet lists export what the screens in site/src/ call, and share/ has what both sides use. [AGENTS.md](AGENTS.md) says what to watch for in a change.

The page uses Stet's look, data table, pagination, dialogs, menus, tabs, toasts, tooltips and combobox. Threads are cards and not a data table, since they're read as prose, and similar questions are links beside the form and not a combobox, since picking one doesn't fill in the field. The search in "Merge" has the combobox's list under a field of its own, since the combobox's can't be a search field, and the page would take its text for unsaved work. Stet has no part for charts, so that's drawn here.

## Putting it online
Stet's pages are experimental.

For a hosting service, run `stet release --verify --target x86_64-linux-gnu` and then `stet deploy docker`, which adds a Dockerfile and out/backup. Ship everything in out/, and give it these settings. `stet doc DEPLOY BACKUPS` has the rest.
- HOST=0.0.0.0 serves other machines, and PORT is 8080 by default. HOSTS lists the names that people call it by, separated by commas, such as notes.example.com or a router's nas.lan or nas.fritz.box. The server refuses any other, apart from an address or a local name such as localhost.
- STET_BEHIND_PROXY=https says that a proxy in front of it handles TLS. With no proxy, as on a local network, set it to `none`. Passwords and cookies then travel unencrypted.
- DATA is the folder that it saves in, which has to be on a disk that lasts. After the first start, set DATA_THERE=1, so that it won't start empty if that disk is missing. Back it up with `out/backup --from FOLDER --to NEW_FOLDER`, and never with cp.
- ADMIN_EMAIL and ADMIN_PASSWORD add an admin. Use an address that's yours, since its mail can reset the password. If no admin can sign in, a new address adds another.
- SMTP is the mail relay's HOST:PORT, and SMTP_LOGIN is user:password@HOST if it needs a login. MAIL_FROM is the sender's address, and SITE_URL is where a mail's links lead. Without these, nobody can join or be invited. To try a built server on your own machine, SMTP=log prints the mail.

## Upgrading
This release opens the data of every earlier one. Back that up first, since the earlier release may refuse it afterward, as the first two always do. Don't force one to start, because it could lose the merges, or show everyone what was taken down.

In some earlier releases, taking down a retired thread made its duplicates current. Those stay current until staff retire them.
