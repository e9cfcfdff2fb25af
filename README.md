# On Your Twelfth Day

A forum for new hires that lines up threads by days since starting. Your front page shows what earlier hires asked around your day, and what's coming in the next week. You can ask, reply, or mark that you wondered the same. Orientation staff pin answers, retire outdated threads, set start dates, and see a chart of the days on which confusion peaks. [NOTES.md](NOTES.md) has the rules.

## Starting it

    ADMIN_EMAIL=you@example.com ADMIN_PASSWORD=choose-a-password stet run --watch

Open http://127.0.0.1:8081 and sign in. Under People, choose the company's time zone, and invite hires with their start dates. `stet run` prints the mail that it would send, with each invitation's link. It needs Node 22.15 or later, as do the tests.

People can also create their own accounts, and then see nothing until staff confirm a start date. To allow only invitations, edit share/joining.stet. Admins give roles, and can demote or disable each other.

    stet test --scripts    # runs the tests, and opens the built page in Chromium
    stet prove             # proves the claims
    stet accept            # records the saved types, after they change

## What's proved
The proofs trust Stet's own store and accounts.

These hold for every mutation, and are also checked on every save (src/rules.stet):
- Only orientation staff can change a start date, pin or unpin an answer, or retire or restore a thread.
- A question, reply or mark is saved in its maker's name with the current date, and keeps both. Finding that date in the company's time zone is only tested.
- Nobody rewords another's question or reply, or deletes another's question or mark. A hire can't change or delete a pinned answer.
- Nobody marks their own question, and a retired thread takes no new replies or marks.
- No reply or mark is left without its thread.

These are proved of the functions that decide them. Passing their answers on to the screens is only tested.
- A thread's day goes by its writer's start date, and a mark's by its reader's.
- Setting a start date refiles all of that person's questions and marks, and nobody else's.
- A hire can mark any current thread but their own, and marking it again changes nothing. A second mark can't even be stored, since the thread and the reader are its key.
- The chart is given one point for each mark. Each bar counts just the points on its day, and the rest are counted as later. The filters that come between those two steps are only tested.
- A thread's summary doesn't give another hire a hidden name or its date.

## What's only tested
Everything else, including all of the page. Scenes open it as several people, and read back its lists, counts and bars. They also cover screens that are out of date, calls at the same time, lost replies, crashes and midnight. The chart is compared with a plain model over generated histories.

For privacy, tests play a scene twice with a different secret, and check that no route tells an outsider apart: who marked a thread, who is behind a hidden name and its replies, an email address, or, for someone with no start date, that anything was asked. The hidden-name test uses two people who started on the same date, since a thread's day can hint at its writer.

A list looks through every thread each time. Measured by hand with 5,000 threads, 15,000 replies and 46,000 marks, the lists and the chart each took under 25 ms, and the server used 60 MB.

## Reading the code
Start at src/state.stet, which has the saved data and names its parts. No day is ever saved, and src/filing.stet says why. The other files in src/ export what the screens in site/src/ call, and share/ has what both sides use.

The page uses Stet's look, data table, pagination, dialogs, menus, tabs, toasts, tooltips and combobox. Threads are cards and not a data table, since they're read as prose, and similar questions are links beside the form and not a combobox, since picking one doesn't fill in the field. Stet has no part for charts, so that's drawn here.

## Putting it online
Stet's pages are experimental.

For a hosting service, run `stet release --verify --target x86_64-linux-gnu` and then `stet deploy docker`, which adds a Dockerfile and out/backup. Ship everything in out/, and give it these settings. `stet doc DEPLOY BACKUPS` has the rest.
- The first start on the first release's data takes the time out of each thread's id. Back up before it, since that release can't read the data afterward.
- HOST=0.0.0.0 serves other machines, and PORT is 8080 by default. HOSTS lists the names that people call it by, separated by commas, such as notes.example.com or a router's nas.lan or nas.fritz.box. The server refuses any other, apart from an address or a local name such as localhost.
- STET_BEHIND_PROXY=https says that a proxy in front of it handles TLS. With no proxy, as on a local network, set it to `none`. Passwords and cookies then travel unencrypted.
- DATA is the folder that it saves in, which has to be on a disk that lasts. After the first start, set DATA_THERE=1, so that it won't start empty if that disk is missing. Back it up with `out/backup --from FOLDER --to NEW_FOLDER`, and never with cp.
- ADMIN_EMAIL and ADMIN_PASSWORD add an admin. Use an address that's yours, since its mail can reset the password. If no admin can sign in, a new address adds another.
- SMTP is the mail relay's HOST:PORT, and SMTP_LOGIN is user:password@HOST if it needs a login. MAIL_FROM is the sender's address, and SITE_URL is where a mail's links lead. Without these, nobody can join or be invited. To try a built server on your own machine, SMTP=log prints the mail.
