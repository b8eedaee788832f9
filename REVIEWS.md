# Reviews

## 2027-01-09, of ada362d

### Bugs, worst first

**1. An outage that was recorded by mistake cuts an applicant's extra time, even once it's retracted.**
- Input: a window is due on Thursday 2030-01-03, with a cap of 7,200 seconds, a margin of 25% and a
  slowest pace of 100. A clerk has recorded planned maintenance from 14:20 to 14:30 that day, which
  doesn't take place. At 14:20 Ann declares 100 blocks of 64 KiB, and sends one a minute, so ten are
  in by closing. At 14:35 the clerk retracts the outage. At 07:45 on Sunday she sends another block.
- Right: it's taken. With no outage on record she's owed 6,752 seconds, until 09:22:32 on Sunday. Rule
  8 gives her time to finish as far as the cap allows, and NOTES.md says that a retraction takes back
  no time. It also says that one recalculates nothing, but no owner would want that to cost her time.
- Seen, in a scene: the block gets 409, and she has been `late` since 07:40:12. Her calculation has 1
  measured second, a pace of 655,360 where she kept up 1,092, and 612 extra seconds. She gets 09:22:32
  if the outage was never recorded, if it's first recorded at 14:35, or if the admin happens to send
  the same calendar again after the retraction.

**2. One invited applicant can use up the memory that others need for their declarations.**
- Input: `STET_MEMORY=128M` and `SIGN_UP=invited`, with the admin and seven applicants. One of them
  declares eight one-byte filings and replaces them 99,200 times in all, each time with a new
  `Idempotency-Key` header. That takes a minute, and every reply is 201. Each of the other six then
  makes 19 of the largest declarations (100 files with 255-byte names, and 4,096 blocks).
- Right: all 114 get 201, as they do when the same run has no such header. README.md says that this
  memory serves eight accounts, "with every account declaring and stalling all that it may", and
  nothing has been accepted that would add to that.
- Seen, on the built server: 73 got 507 `memory`, and two applicants couldn't make even one. After a
  restart, those two still got 507 for 37 tries of 38. Small declarations were still taken. Whoever
  can't declare by closing gets no extra time.

**3. A backup that's made as README.md says can give a receipt for a file that isn't there.**
- Input: Ann declares two blocks and sends the first. The store is copied. She replaces the filing,
  and three seconds later `DATA/blocks` is copied. The server is started on the two copies. Her first
  filing is back, with `missing_blocks: [1]`, and she sends that block.
- Right: she's asked for block 0 too, or the backup still has it. A filing that's accepted has to be
  one that a clerk can download (rule 6), and README.md asks only that the blocks are copied after
  the store.
- Seen, on the built server: the filing is `accepted` and she gets a receipt, with no warning. Staff
  get 503 `unavailable` for the file. Sending block 0 again repairs it, but nothing tells her to.

### For the owner to decide

Each of these was tried, and is as README.md or NOTES.md says, but could hurt someone.
- **An outage can give less time than no outage.** If bug 1's outage stays on record, as for one that
  hit only some applicants, Ann also gets 612 seconds and not 6,752. The formula counts the bytes
  that arrived during an outage, but not the time that they took.
- **A mistyped extension can't be taken back, and nor can a mistyped holiday.** A holiday that ended
  in 2031 for 2030, and was removed at once, left a bid closing on 2031-01-05. README.md warns only of
  the due date. After one of those, the opening gets `still_open` even once the bid is accepted, and
  its bidder can go on replacing it while nobody else can bid.
- **Taking back part of an extension treats bidders differently.** Ann's bid is accepted and Bob's is
  unfinished. The due date goes from January 3 to 20, and then to 10. On the 15th Bob can replace his
  bid, and Ann gets 409 `closed`. README.md said that this binds only those who haven't declared.
- **An outage that outlasts the cap leaves no remedy but a new window.** Bob had until 07:32 on
  Sunday, and the server was down from 07:00 to 10:00. Recording that moved his deadline to 09:30, so
  he stayed late, and the closed window couldn't be extended.
- **In an ordinary window, an applicant can choose after closing what to file.** Ann declared two
  versions, and sent one wrong byte of each at 14:29 on Thursday. On Saturday she finished one and
  withdrew the other, which left the register.
- **The quotas let two accounts fill a small server.** With 128 MiB, 1,883 accepted filings of 100
  one-byte files took a minute to make. Another applicant's two-block declaration then got 507.
- **A receipt that was already issued keeps a mistyped title,** as NOTES.md asks.

### What else was tried, with no fault found

- On the built server: odd corrections, dates, outages, names and Arabic file names; 300 ranges around
  block edges; paging, and another's cursor; blocks that are empty, chunked or repeated; a block file
  that's cut short; the blocks behind a link; and a second server on the same data.
- A 32 GiB file, up and down, and 150 large downloads at once.
- Up to 3,000 stalled bodies on logins, corrections, calendars and declarations, beside an upload.
- A real closing with 10,000 filings and 1,000 outages, a kill while it calculated, and eight openings
  at once.
- In a scene: an extension while a block is on its way, and then a power cut across the new closing.

Data that an earlier release saved wasn't tried.

## 2027-01-09, a second review, of 88efbb9

The code is as it was, so the three bugs above are still open. These three are new.

### Bugs, worst first

Bugs 4 and 5 were seen on the built server, with four cores and `SIGN_UP=invited`, at real closings.
The largest declaration has 100 files with 255-byte names, and 4,096 blocks of 64 KiB. No client sent
a refused block again before closing.

**4. A rush of first blocks just before closing leaves many of them late, on a server within capacity.**
- Input: `STET_MEMORY=1G`, with the admin and 63 applicants. Each makes eight of the largest
  declarations. Five seconds before closing, the first block of all 504 filings is sent, within 30 ms.
  Nothing else is going on.
- Right: all 504 get extra time, as they do when each filing has just two blocks. Rule 8 promises it,
  and README.md says that this memory serves 64 accounts "without losing an attempt".
- Seen, in two runs of two: 206 got 504 `unsure` before closing, and were `late` after it. With 512 MiB
  and 31 applicants who had twenty filings each, 65 to 78 of the 620 got 503 and were `late`, in three
  runs of three. When the 504 blocks were spread over 0.4 s, none was refused.

**5. One applicant's stalled downloads cost the others their extra time.**
- Input: `STET_MEMORY=128M`, with the admin and seven applicants. One has an accepted file of 256 MiB
  in blocks of 64 KiB. Fifteen seconds before closing he asks for it 200 times, and doesn't read it.
  The other six have twenty of the largest declarations each. Five seconds before closing they send
  the first block of each, 48 at a time between them.
- Right: all 120 get extra time, as they do with no downloads. Rule 8 promises it, and README.md's
  capacity is "with every account declaring and stalling all that it may".
- Seen, in two runs: 62 and 71 got 500 or 503 ("low on memory"), or had their connection closed with
  no reply. They were `late` after closing, and the block then got 409. With only 64 downloads, 36 were
  late. With 512 MiB, 32 accounts and 776 downloads, 311 of 600 were. None was late when the others
  had only eight filings each.

**6. The server won't start while its disk is full, so nobody can get a receipt or a file.**
- Input: Bob's filing is accepted, and the disk then fills. The server is restarted.
- Right: it goes on serving receipts and downloads, as it did until the restart, and takes blocks again
  once there's room. README.md accepts only that an attempt may be lost. This isn't the store's own
  way of starting: a scratch copy without the startup step for old filings did serve, and did recover.
- Seen, in a scene, after a SIGTERM, a kill and a power cut alike: it exits with 1, and "it's read-only
  until the copy at startup has been made: full". Every connection is refused until someone has made
  room and started it again.

### For the owner to decide

Each of these was tried, and breaks nothing that README.md or NOTES.md says, but could hurt someone.
- **An outage can take all of the time that someone was given, and earn nothing.** Sunday was a holiday,
  so Ann was given until 07:32 on Monday. The server was down from 07:00 to 08:30 that day, and
  recording that gave her until 08:32. But if the holiday had been cancelled meanwhile, she stayed
  late. The same happens to time that was given for an outage which is then retracted.
- **A window can close on a holiday.** One was due on a Thursday holiday, and so closed on Sunday. On
  Saturday the admin sent a calendar that made Sunday a holiday, and left out the one that had passed.
  It got 200. The window still closed on Sunday, and then couldn't be extended.
- **A replacement gives up the credit for an outage, with no warning.** Ann and Bob declared at 09:00,
  and the server was down from 09:05 to 14:25. Ann then corrected her declaration, and sent no block
  before closing. She was late at 14:30. Bob, who had sent none either, had until 09:30 on Sunday.
- **A clock that runs ahead for a moment freezes a bid.** It passed the closing, and was put right,
  three days early. Ann then got 409 `closed` for replacing or withdrawing her bid, and an extension
  didn't reach her.
- **A password that has leaked works for good, even the admin's.** No route changes one, a new
  `ADMIN_PASSWORD` is ignored, and a second admin gets 403 `outranked` for dismissing the first.
- **Two applicants can have names that look the same.** "аnn" with a Cyrillic а could join beside "ann".
  The name is all that a receipt, the register or the record of an opening says of who filed.

### What else was tried, with no fault found

These were all on the built server.
- Upgrades from each of the five earlier releases (50c131f, b444621, e13d00c, 9790dc2 and 6950288),
  after a real closing and a kill. Receipts, files, sessions and repeats were as before, and unfinished
  filings could be extended, revived and finished. Each old release then refused the new data.
- A store that had filled its memory, through a closing: blocks, extra time, an outage, an opening,
  logins and a restart all worked.
- One account beside another's uploads, with 900 stalled declarations, 500 connections of unread
  receipts, 450 of pipelined downloads, and 3,000 that flooded its own largest filing.
- 500 applicants with 16 GiB, each sending one first block at once, just before closing.
- `Idempotency-Key` on blocks; `HEAD` and several ranges on a download; a misspelled, null or repeated
  `sealed`; and an admin who demotes themselves.

A real full disk, and HTTP/2 over TLS, weren't tried.
