# Uploads Caught by the Deadline

This is an HTTP service that takes filings for a Saudi ministry. Filings close when the office does,
and a large upload may still be under way then. The service lets it finish, and calculates how much
extra time is fair from its pace, the recorded outages and the office's hours.

An admin opens a *window*, which is a call for filings with a due date. An applicant first declares
their files, with a checksum for each block, and then sends the blocks in any order. So nobody can use
extra time to change a file. The applicant gets a receipt that shows the calculation, and clerks
download the accepted files. A window can be sealed for a tender, so that staff can't read its bids
until an admin opens it.

## A first filing

Build the server and start it:

    stet build
    ADMIN_NAME=admin ADMIN_PASSWORD='choose a long one' tmp/main

Then paste this into another bash shell, which needs curl and Python. The admin opens a window, Ann
files a document of three bytes, and the admin downloads it.

    api() { curl -s -H "Authorization: Bearer $1" "127.0.0.1:8080$2" "${@:3}"; }
    field() { python3 -c "import json, sys; print(*map(json.load(sys.stdin).get, sys.argv[1:]))" "$@"; }
    admin=$(curl -s 127.0.0.1:8080/login --json '{"name": "admin", "password": "choose a long one"}' | field token)
    ann=$(curl -s 127.0.0.1:8080/join --json '{"name": "ann", "password": "a long password"}' | field token)

    window=$(api $admin /windows --json '{"title": "Licences", "due_on": "2030-01-06",
      "policy": {"cap_seconds": 7200, "margin_percent": 25, "slowest_pace": 10000}}' | field id)
    filing=$(api $ann /windows/$window/filings --json '{"block_size": 1048576, "files": [{"name": "a.txt",
      "size": 3, "blocks": ["ba7816bf8f01cfea414140de5dae2223b00361a396177a9cb410ff61f20015ad"]}]}' | field id)
    api $ann /filings/$filing | field status remaining_bytes
    api $ann /filings/$filing/files/0/blocks/0 -X PUT --data-binary abc | field status remaining_bytes
    api $ann /filings/$filing/receipt | field applicant window_title deadline
    api $admin /filings/$filing/files/0

It prints:

    uploading 3
    accepted 0
    ann Licences 2030-01-06T14:30:00+03:00
    abc

## Extra time

### A worked example

A window closes at 14:30 on a Thursday, with a cap of 7,200 seconds, a margin of 25% and a slowest pace
of 100 bytes a second. At 14:20 Ann declares 20 blocks of 65,536 bytes and begins to send them, and ten
are in by closing. Staff record an outage from 14:22 to 14:24. Her filing, and later her receipt, shows
these in its `calculation`:

| Field | How it's worked out | Value |
|-|-|-|
| `measured_seconds` | From 14:20 to 14:30 | 600 |
| `pace_used` | 655,360 bytes received ÷ 600, rounded down, which is above the slowest pace | 1,092 |
| `transfer_seconds` | 655,360 bytes remaining ÷ 1,092, plus 25%, rounded up | 751 |
| `outage_seconds` | From 14:22 to 14:24 | 120 |
| `extra_seconds` | 751 + 120, which is under the cap | 871 |

That's 14 minutes and 31 seconds of office time. The office next opens at 07:30 on Sunday, so her
deadline is **07:44:31 on Sunday**, and she may send blocks all weekend. If staff then record another
outage from 07:35 to 07:45 on Sunday, she gets those ten minutes too, and has until 07:54:31.

### The rule

An upload is under way once its applicant has begun, before the filing's closing, to send one of its
declared blocks. Part of a block can't be checked, so this holds whether that block then arrives,
breaks off or is refused as a mismatch, and it outlasts a restart. A request that's refused for who
sent it, or for naming no declared block, doesn't count. A replacement starts again.

A window closes when the office does on its due date, or on the next day that it's open. Then, in
whole seconds and bytes a second:

    measured = closing − started_at, and at least 1
    pace     = bytes received by closing ÷ measured, rounded down, and at least slowest_pace
    transfer = remaining bytes ÷ pace, plus margin_percent, rounded up
    outages  = outage time from the declaration to closing, plus office time lost during extra time
    extra    = transfer + outages, and at most cap_seconds

Only whole blocks count as received, and `started_at` is when the earliest of those began. If an
upload is under way with none in by closing, `started_at` is when its earliest attempt began. Its
received bytes and observed pace are 0, so all of its bytes are timed at the slowest pace. A filing
that was only declared has no transfer time, and is credited for outages alone.

Only office hours use up extra time, though blocks are taken at any hour before the deadline. So ten
minutes from Thursday's closing end at 07:40 on Sunday.

An outage that's recorded afterward can revive a late filing. It's credited on the calendar that was
in force when the filing became late, and only a filing that this revives follows a later calendar.

## Running it for a ministry

The server listens on `HOST` and `PORT` (127.0.0.1:8080), and keeps its data in `DATA` (data/). Before
a real closing, size its memory and put a proxy in front of it, as Known limits says.

### Sign-up

**For real filings, set `SIGN_UP=invited`.** With the default, `open`, anyone can make enough accounts
to crowd out closing. With `invited`, an admin calls `POST /invitations` for each applicant, who sends
that code as `invitation` to `POST /join`, beside a name and a password of their own. A code that's
missing, unknown, used or expired gets 403 `not_invited`. Invitations can be made under either setting,
and with `open` a code is ignored.

### The calendar and outages

The office is open from Sunday to Thursday, 07:30 to 14:30 in Riyadh, until an admin sets a calendar:

    api $admin /calendar -X PUT --json '{
      "working_days": ["sunday", "monday", "tuesday", "wednesday", "thursday"],
      "hours": {"opens": "07:30", "closes": "14:30"},
      "seasons": [{"name": "Ramadan", "dates": {"first": "2030-01-05", "last": "2030-02-03"},
                   "hours": {"opens": "10:00", "closes": "14:00"}}],
      "holidays": [{"name": "Eid al-Fitr", "dates": {"first": "2030-02-03", "last": "2030-02-07"}}]}'

And any clerk can record an outage:

    api $admin /outages --json '{"start": "2030-01-06T11:00:00+03:00",
      "end": "2030-01-06T11:20:00+03:00", "reason": "Planned maintenance"}'

### Backups

The blocks are in `DATA/blocks`, outside the store, so a backup has to copy that folder too, after the
store. It can leave out `DATA/blocks/drafts`, which has those that are on their way. Restore both before
you start the server. At each start it looks for the blocks of every unfinished filing, and any that's
gone or has the wrong size is listed as missing again. The filing keeps its deadline and its attempt.

## Routes

| Who | Route | What it does |
|-|-|-|
| Anyone | `POST /join`, `POST /login`, `GET /healthz` | The first two return an `id` and a bearer `token` |
| Signed in | `GET /windows`, `GET /windows/:id`, `GET /outages`, `GET /calendar?version=`, `POST /logout` | |
| Applicant | `POST /windows/:id/filings` | Declares files, with a SHA-256 for each block. Staff get 403 |
| | `PUT /filings/:id/files/:file/blocks/:index` | Sends a block. Both count from 0, and it's safe to repeat |
| | `GET /filings` | Lists their own |
| | `POST /filings/:id/replacement` | Starts again with another declaration, before closing. It also takes an accepted bid |
| | `DELETE /filings/:id` | Withdraws a filing that isn't accepted |
| Applicant or clerk | `GET /filings/:id` | Status, deadline, calculation and missing blocks |
| | `GET /filings/:id/receipt`, `GET /filings/:id/files/:file` | Once it's accepted. A download takes `Range` |
| Clerk | `GET /windows/:id/accepted` | Lists accepted filings, oldest first, without superseded bids |
| | `GET /windows/:id/filings` | The register: every filing in the order declared, with its applicant, status, closing, deadline and calculation |
| | `GET /windows/:id/opening` | The record of the opening, or 404 until there is one |
| | `POST /outages`, `DELETE /outages/:id` | Records or retracts an outage |
| Admin | `PUT /calendar`, `POST /windows`, `PUT /clerks/:id`, `DELETE /clerks/:id` | An admin is also a clerk. Appointing someone who has an unfinished filing, even a late one, gets 409 `has_filings` |
| | `PATCH /windows/:id` | Corrects its `title`, its `due_on` or both, and returns the window |
| | `POST /windows/:id/opening` | Opens a sealed window, for good |
| | `POST /invitations` | Returns a `code` for one new account, and its `expires_at`, 14 days on |

A status is `uploading`, `calculating` (for a moment after closing), `extra_time`, `late`, `accepted`
or `superseded`. A list takes `?limit=`, and `?from=` with the page before's `next`. A refusal is
`{"error", "message"}`, with a code such as `closed`, `too_late`, `mismatch`, `busy` or `over_quota`.

## Correcting a window

`PATCH /windows/:id` takes `title`, `due_on` or both, each checked as for a new window, sealed or not.
A body with neither, a null or any other field gets 400. This extends the first example's window:

    api $admin /windows/$window -X PATCH --json '{"due_on": "2030-01-13"}'

- **The title** can be corrected at any time. A receipt has the title that the window had when its
  filing was accepted, so one that was already issued doesn't change.
- **The due date** may be any day whose closing is still to come. It gets 409 `closed` if that has
  passed, or if the window has closed. Whoever is still uploading gets a later closing at once, keeps
  their blocks, and has any extra time calculated from it. An accepted bid can be replaced until then.

Two limits catch a mistyped year. A correction that moves `due_on` more than 60 days later gets 409
`too_far`, unless it gets `closed`. A new calendar with a holiday of more than 60 days, counting both
ends, gets 400. Anything longer can be done in steps, by several corrections or by holidays that follow
one another. **A smaller slip can't be taken back, so check each date** (see Known limits).

## Tenders

Make the window with `"sealed": true`, which can't be changed later. Its filings are bids, and get
extra time like any other. A window shows `sealed`, and an `opened_at` that's null until its opening.

- **One bid each.** An applicant has one standing bid, and another declaration gets 409
  `already_filed`. They can replace it even once it's accepted, until the later of its closing and
  the window's, which is then the new bid's closing. The accepted bid is `superseded` for good,
  whatever becomes of the new one. It keeps its receipt and its files, and counts toward the quotas.
  An unfinished bid can't be withdrawn from its closing until the opening. A bidder may leave it
  unfinished, though. The opening then records it as `late`, and any penalty is for the ministry.
- **The seal.** Staff get 403 `sealed` for another's bid, its receipt and its files. They can see who
  has bid, how far each has come, and the sizes. The opening lifts the seal from standing, accepted
  bids alone.
- **The opening.** `POST /windows/:id/opening` gets 409 `still_open` while anyone can still declare,
  replace or finish a bid, and the register shows who that is. Then it returns 201 with `opened_at`,
  `opened_by` and the standing `bids`, each `accepted` or `late`. A repeat gets the same with 200.

**Staff should record every outage before the window is opened.** The opening is final, so no outage,
calendar or attempt that's saved after it gives a bid there more time.

## What's proved, and what's only tested

### In short

A *proved* rule has been checked by the compiler for every possible input, and the program can't be
released if it could break it. A *tested* one has been tried on examples, on drawn runs or under load.

It's proved that:
- A deadline that has been saved for an applicant never gets earlier.
- Each calculation of extra time follows the formula above, counts only office hours, and is never over
  the cap on the calendar that it used. A second that several outages cover is credited once.
- A declaration is made before closing and never changes. A block is taken only if it matches that, and
  only from its applicant before their deadline.
- An applicant can't look up another's filing by its id, and staff can't look up or download another's
  sealed bid until its window has been opened.
- The record of an opening never changes, and no bid there is made or changed afterward.

It's only tested that valid requests are accepted, that each filing gets its extra time as closing
passes, that a receipt shows its own filing's figures, and that uploads outlast crashes and a busy
closing. Known limits, below, lists where the service falls short.

### What the proofs rest on

The proofs take the store, SHA-256, sign-in and the machine's clock on trust. If the clock is set
back, a closed window or a late filing is in time again, unless its window has been opened. They say
nothing of a request that panics, of data that an earlier release saved, of another program that
changes the files, or of how long a reply takes.

Only tested, for all that follows:
- That a valid request is accepted, and that each route passes on the real caller and the real time,
  including when an attempt or a block began.

### The calculation

Proved of each calculation, by the calendar and the outages on record when it was made:
- The transfer time follows the formula. It's enough to send the rest at the observed pace, unless
  that's below the slowest, though the cap may cut it short.
- With no whole block in by closing, a recorded attempt gets a deadline after closing, unless the
  cap is 0, and a filing without one gets no transfer time.
- An attempt changes nothing if it began at or after closing, or if a whole block was in by then.
- Between closing and the deadline, the office is open with no outage for exactly the transfer time
  plus the outage time before closing, unless the cap comes first. A second that several outages
  cover counts once.
- For the same progress on the same calendar, more outages never give an earlier deadline. Across a
  change of calendar one can, which is the exception in NOTES.md's rule 19.
- Extra time is counted in office hours to the second, on any calendar.
- The `outages` that it shows were on record, are in order and don't overlap. They add up to
  `outage_seconds`, which is all the time lost from the declaration to closing, and all the office
  time lost from then to the deadline. `is_capped` is true exactly if the applicant got less than
  they were owed.

A filing keeps the calculation that gave it the latest deadline. So a receipt still shows an outage
that was retracted, and leaves out a later record that didn't move the deadline.

### Deadlines, calendars and outages

Proved for every route and job, of each change that it saves:
- A filing stays in its window. Its closing can move only to the window's, and not once it has passed.
- A filing's saved deadline never gets earlier. Its extra time is never over the window's cap, as
  counted on the calendar that gave the deadline.
- Extra time is calculated from the window's policy, the progress that the filing had saved by
  closing, every outage on record and the latest calendar. But an outage is credited to a late filing
  on the calendar that it became late under, and the latest is used only if that revives it.
- A filing becomes late under the calendar that's in force when its extra time ends, or at its first
  calculation if that's later. Nothing changes which one that is while the filing stays late.
- A new calendar reaches every filing that still has time, and a new outage every unfinished one
  whose deadline is after it began. If its closing has passed, it gets at least what the new
  calculation gives. A calendar alone can't revive a late filing, and neither reaches a bid after
  its window's opening.

It's checked on every change that only staff record outages, and that only an admin sets calendars.

Only tested:
- That each filing is given its extra time as its closing passes.
- Which calendar is used for a late filing that an earlier release saved.

### Windows and corrections

Proved for every route and job, of each change that it saves:
- A new window, or one with a new due date, closes as the latest calendar says. It follows each new
  calendar, unless it has already closed or that would put its closing in the past.
- A window is never reopened. Its policy and `sealed` never change, and nor does an earlier calendar.
- A window's due date can't change once it has closed or been opened, or to a day that has closed.
- No change moves a due date more than 60 days later, or adds a calendar with a longer holiday.
- When a window's closing gets later, whoever is still uploading there has at least until then, and
  keeps their blocks. If the clock has been set back, that leaves out a filing that has already had
  its calculation, and a window that has been opened.

It's checked on every change that only an admin makes or corrects a window.

Only tested:
- That a correction saves what was sent and leaves the rest, and that a refused one changes nothing.

### Declarations and receipts

Proved for every route and job, of each change that it saves:
- A declaration is made before the filing's closing, never by staff, and never changes.
- A new filing has its window's closing. A replacement has the closing of the filing that it replaces,
  or the window's if that's later and the filing was an accepted bid.
- A new filing waits for every declared block, and has no attempt and no extra time.
- A filing is accepted as its last block arrives, before its deadline, and never changes after that,
  except that a bid may be superseded.
- The title that's kept for a receipt is its window's when the filing was accepted, and never changes.

Only tested:
- That a receipt shows its own filing's calculation and title, and how its times and its JSON are
  written.
- That a new file can't be called `.` or `..`.
- The quotas on unfinished filings and bytes.

### Blocks and attempts

Proved for every route and job, of each change that it saves:
- A block is added only by its applicant, before their deadline. No route or job loses its record
  unless they withdraw or replace the filing, and only they can do that.
- An attempt is recorded only by its applicant, or from when their first block began, and only with a
  time before closing. It's never forgotten, or replaced by a later one.

Also proved:
- Only the upload route saves or records a block. It does so only if the file that it wrote has the
  size and the checksum that this filing declared for that place, and it records one only once that
  file has been synced and moved.
- No two places in a filing share a block, and a filing's blocks add up to its files' sizes.
- If an attempt puts an upload under way, the route passes it on to be saved before it reads the body
  or refuses it as `busy`. That it's then saved is only tested.
- The upload route sets no time limit of its own on a block. A minute's silence still breaks one off.
- A filing refuses a new block as late only from its deadline on. The route can also refuse one, before
  it reads the body or once the window has been opened, and those two checks are only tested.

It's checked on every download that each block still has its declared checksum.

Only tested:
- That attempts and acknowledged blocks outlast crashes, power cuts and a full disk, and that only a
  withdrawn or replaced filing's blocks leave the disk.
- That a start asks again for exactly the blocks that a restore lacks. It's proved that this step runs
  before any request is served, and that it changes no accepted filing and shortens no deadline.
- That a block is saved under its own name, and that what's sent of it is the part that was asked for.
- Joining blocks into files, and ranges.
- That an attempt which breaks off at once counts on a busy server, and that neither strangers nor
  the accounts that the memory can serve keep others' uploads waiting for a slot, or use up the memory.

### Who can see a filing

Proved:
- Blocks are read back only for a filing that was accepted, and only for its applicant or staff.
- Staff can look up another's bid by its id exactly if it's standing and accepted and its window has
  been opened, and can't download it otherwise. An applicant can always look up their own. The register
  and the record of an opening read no declaration, so they have no file names or checksums.
- Someone who isn't staff can look up only their own filing by its id, and gets the same refusal
  whether or not another's exists.

Only tested:
- Lists and roles, and that no other reply tells an applicant of another's filing.

### Tenders

Proved for every route and job, of each change that it saves:
- No account gets a second standing bid in a window.
- Only an accepted bid is superseded, and that's for good. Only its applicant's next bid does that,
  before the later of its closing and the window's.
- An unfinished bid can't be withdrawn from its closing until the opening. Once a bid and its window
  have both closed, that bid stands until the opening.
- Only a sealed window has an opening, and only once it and each standing bid have closed, and each
  unfinished bid has been calculated and has run out of time.
- The record lists the standing bids and no others, with whether each was accepted. It never changes.
- From the opening on, no bid there is made or changed, even if the clock is set back. A late one
  can only be withdrawn.

It's checked on every change that only an admin holds an opening.

Only tested:
- What the register shows, and the order and the names in the record of an opening.

### Accounts

Proved:
- Apart from the admin, only the join route signs anyone up with a password. With `invited`, it never
  uses open sign-up, and only answers with an account after it has used up a code.
- A code can be used up exactly if it's on record and hasn't expired. That removes it, and no other.
- An invitation never changes, and is used only before it expires.

It's checked on every change that only an admin makes invitations, and that nobody with an unfinished
filing is made staff.

Only tested:
- That the join route passes on the real `SIGN_UP`, and that an account and the use of its code are
  saved together.

### How it's tested

`stet prove --thorough` runs the proofs, and `stet test --thorough --scripts` runs the tests. Most
tests run the real server on a simulated network, disk and clock.

Two models are compared with the server on drawn runs. The one in src/attempt_model.tests has attempts
around closing. The one in src/deadlines.tests has days of calendar changes, corrections, overlapping
and retracted outages, and blocks sent at the deadline. It also runs tenders, with replacements,
withdrawals and openings. A third test, in src/revival.tests, gives a late filing the same outages with
and without new calendars.

These scripts try the built server:

| Script | What it does |
|-|-|
| test/run.py | Sends the largest blocks and the most blocks |
| test/restore.py | Restores a real backup |
| test/slow_transfers.py | Keeps many transfers open on a server that has little memory |
| test/request_floods.py | Floods it with logins, joins, blocks and downloads |
| test/first_block_rush.py | Sends every first block of a full server at once, and again beside one account's stalled transfers |
| slow/busy_closing.py | Makes up to 620 attempts just before real closings, in a rush or while stalled transfers or floods try to take every slot. It's slow, so it's run by hand |

A 32 GiB filing, the quota of 1,000 filings, the opening of 1,000 bids and an upgrade of saved data
have only been tried by hand.

## Known limits

### Outages and extra time

- **An outage isn't credited on earlier calendars.** Say that Sunday is a holiday, so Ann has until 07:32
  on Monday. If the holiday is cancelled while she's still in time, she keeps that deadline. But an
  outage from 07:00 to 08:30 on Monday then earns her nothing, since on the new calendar her time ran out
  on Sunday. So an outage that keeps her in time until such a change can leave her with less than she'd
  have had without it: 07:42 in place of 08:32, in src/revival.tests.
- **Time that was given for a retracted outage isn't protected either.** The deadline stands, but an
  outage during that time may earn nothing.
- **The cap also limits credit for an outage.** One that lasts through all of the capped time, or is only
  recorded after it, leaves an upload late. A closed window can't be extended, so the remedy is a new one.
- **A replacement gives up the credit for earlier outages, with no warning.**
- **In an ordinary window, an applicant can choose after closing what to file.** They can declare two
  versions and begin both, and then finish one and withdraw the other, which leaves the register.

### Mistakes in a date, a title or the clock

- **A closing that was given can't be taken back.** After a mistyped extension or holiday, whoever was
  uploading keeps the later closing, even if you then send an earlier date or remove the holiday. They
  can replace their declaration until then, and an opening waits for them.
- **A new window's due date has no limit like the 60 days of a correction.** It may be as late as 2200,
  so a mistyped year gives whoever declares a closing that stands.
- **Taking back part of an extension treats bidders differently.** The earlier date binds those who
  haven't declared. It also shortens the time to replace a bid that was accepted before the extension,
  though never to before that bid's own closing. An unfinished bid keeps the whole extension.
- **A window can close on a holiday.** Say that a holiday on Thursday moved its closing to Sunday. A
  calendar that's sent on Saturday makes Sunday a holiday, and leaves out Thursday's. The window then
  still closes on Sunday, so keep a past holiday in the calendar while a window depends on it.
- **A receipt that was already issued keeps a mistyped title.**
- **A clock that runs past a closing, even for a moment, freezes an unfinished bid.** Once the clock is
  put right, its bidder still can't replace or withdraw it, and an extension doesn't reach it.

### Accounts and secrecy

- **A password that has leaked works for good, even the admin's.** No route changes one, a new
  `ADMIN_PASSWORD` is ignored, and a second admin gets 403 `outranked` for dismissing the first.
- **Two applicants can have names that look the same,** such as "ann" with a Latin and with a Cyrillic
  first letter. The name is all that a receipt, the register or the record of an opening says of who filed.
- **The files aren't encrypted,** so the seal doesn't stop someone who can read `DATA` or a backup.

### Memory and disk

- **Idempotency keys use up memory.** The server keeps a write's `Idempotency-Key` for a day, and no
  quota counts them. With 128 MiB, one applicant made 99,200 replacements with new keys, and some of the
  others' largest declarations were then refused, even after a restart. Whoever can't declare by closing
  gets no extra time.
- **The quotas let two accounts fill a small server.** With 128 MiB, about 2,000 accepted filings of 100
  one-byte files were enough for others' declarations to be refused. Stored data has no cap beyond each
  applicant's quotas, so size the memory for what's filed.
- **The server may refuse to start while its disk is full,** as it does after a failed write or a power
  cut. Nobody can then get a receipt or a file until someone makes room and starts it again. One that's
  already running goes on serving those.
- **A full or stalled disk at closing can cost an attempt.** Staff can make up for that by recording an
  outage.
- A full disk has only been tried in simulation, and HTTP/2 over TLS hasn't been tried.

### Load

**A server can serve one account for each 16 MiB of its memory limit (`STET_MEMORY`) at closing,
without losing an attempt.** Count the staff too. Only `SIGN_UP=invited` lets a ministry keep to that.

| Memory limit | Accounts | `ulimit -Hn`, at least |
|-|-|-|
| 128 MiB | 8 | 1,536 |
| 512 MiB | 32 | 6,144 |
| 1 GiB | 64 | 12,288 |
| 16 GiB | 1,024 | 196,608 |

That's with every account declaring and stalling all that it may. The first three rows were tried at a
real closing, and the last follows from the same sums:
- The server has three slots for each MiB, if it may open enough files. An upload or a download takes
  one, whatever the size of its blocks. Half of the slots go to whoever asks, or an eighth while
  over 3/8 of the memory is in use. Once they're taken, each account may have eight more, and then gets
  429 `busy`. That counts as an attempt, and it should send fewer at once and try again.
- An account may make 3,000 requests a second, or 15,000 in a burst. Any more get a 429 that's sent
  slowly and isn't an attempt, so that its flood can't fill the queue that others wait in.
- Logins and sign-ups take at most a quarter of the slots, and then get 503. So strangers at many
  addresses can hold up a login, though not an upload. A session lasts 30 days, so log in early.
- An account's twenty unfinished filings take up to 4.5 MiB. Accepted filings and superseded bids stay
  in memory too, at about 45 bytes for each block and 350 for each file, plus their window's title,
  so add twice their size to the limit.

**This capacity needs a proxy that limits each address's connections, and `STET_BEHIND_PROXY`.** The
server allows eight connections for each MiB. If most of those are busy, or half of the memory is in use,
it gives part of a sudden rush 503, which isn't an attempt. These loads cost others attempts in trials,
and are accepted limits:
- One account kept most of the connections busy, and the others sent from its own address. From another
  address, only a flood of downloads with 128 MiB did that.
- With 128 MiB, one account left receipts of the largest filing unread on 512 connections.
- With 128 MiB and 200 unread downloads, all 120 first blocks came at the same instant. Up to five were
  lost, in about one rush of ten. None was when they came 48 at a time.

With more accounts, stalled uploads can take every slot, and the slowest clients are then cut off.
Meanwhile others wait, or get 503 if too many are waiting. An upload that gets that, or is still
waiting at closing, isn't an attempt.

A new calendar or outage holds up other writes while it reviews the unfinished filings, which took
0.4 s for 12,000 of them and up to 7 s for 100,000. An extension does the same for its own window's
filings, which took 1.5 s for 10,000 with the most blocks.
