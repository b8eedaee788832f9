# Reviews

## 2027-01-09, of ada362d

### Bugs, worst first

**1. An outage that was recorded by mistake cuts an applicant's extra time, even once it's retracted.**
- Input: a window is due on Thursday 2030-01-03, with a cap of 7,200 seconds, a margin of 25% and a
  slowest pace of 100. A clerk has recorded planned maintenance from 14:20 to 14:30 that day, which
  doesn't take place. At 14:20 Ann declares 100 blocks of 64 KiB, and sends one a minute, so ten are
  in by closing. At 14:35 the clerk retracts the outage. At 07:45 on Sunday she sends another block.
- Right: it's taken. With no outage on record she's owed 6,752 seconds, until 09:22:32 on Sunday. Rule
  8 gives her time to finish as far as the cap allows, and NOTES.md says that a retraction takes back
  no time. It also says that one recalculates nothing, but no owner would want that to cost her time.
- Seen, in a scene: the block gets 409, and she has been `late` since 07:40:12. Her calculation has 1
  measured second, a pace of 655,360 where she kept up 1,092, and 612 extra seconds. She gets 09:22:32
  if the outage was never recorded, if it's first recorded at 14:35, or if the admin happens to send
  the same calendar again after the retraction.

**2. One invited applicant can use up the memory that others need for their declarations.**
- Input: `STET_MEMORY=128M` and `SIGN_UP=invited`, with the admin and seven applicants. One of them
  declares eight one-byte filings and replaces them 99,200 times in all, each time with a new
  `Idempotency-Key` header. That takes a minute, and every reply is 201. Each of the other six then
  makes 19 of the largest declarations (100 files with 255-byte names, and 4,096 blocks).
- Right: all 114 get 201, as they do when the same run has no such header. README.md says that this
  memory serves eight accounts, "with every account declaring and stalling all that it may", and
  nothing has been accepted that would add to that.
- Seen, on the built server: 73 got 507 `memory`, and two applicants couldn't make even one. After a
  restart, those two still got 507 for 37 tries of 38. Small declarations were still taken. Whoever
  can't declare by closing gets no extra time.

**3. A backup that's made as README.md says can give a receipt for a file that isn't there.**
- Input: Ann declares two blocks and sends the first. The store is copied. She replaces the filing,
  and three seconds later `DATA/blocks` is copied. The server is started on the two copies. Her first
  filing is back, with `missing_blocks: [1]`, and she sends that block.
- Right: she's asked for block 0 too, or the backup still has it. A filing that's accepted has to be
  one that a clerk can download (rule 6), and README.md asks only that the blocks are copied after
  the store.
- Seen, on the built server: the filing is `accepted` and she gets a receipt, with no warning. Staff
  get 503 `unavailable` for the file. Sending block 0 again repairs it, but nothing tells her to.

### For the owner to decide

Each of these was tried, and is as README.md or NOTES.md says, but could hurt someone.
- **An outage can give less time than no outage.** If bug 1's outage stays on record, as for one that
  hit only some applicants, Ann also gets 612 seconds and not 6,752. The formula counts the bytes
  that arrived during an outage, but not the time that they took.
- **A mistyped extension can't be taken back, and nor can a mistyped holiday.** A holiday that ended
  in 2031 for 2030, and was removed at once, left a bid closing on 2031-01-05. README.md warns only of
  the due date. After one of those, the opening gets `still_open` even once the bid is accepted, and
  its bidder can go on replacing it while nobody else can bid.
- **Taking back part of an extension treats bidders differently.** Ann's bid is accepted and Bob's is
  unfinished. The due date goes from January 3 to 20, and then to 10. On the 15th Bob can replace his
  bid, and Ann gets 409 `closed`. README.md said that this binds only those who haven't declared.
- **An outage that outlasts the cap leaves no remedy but a new window.** Bob had until 07:32 on
  Sunday, and the server was down from 07:00 to 10:00. Recording that moved his deadline to 09:30, so
  he stayed late, and the closed window couldn't be extended.
- **In an ordinary window, an applicant can choose after closing what to file.** Ann declared two
  versions, and sent one wrong byte of each at 14:29 on Thursday. On Saturday she finished one and
  withdrew the other, which left the register.
- **The quotas let two accounts fill a small server.** With 128 MiB, 1,883 accepted filings of 100
  one-byte files took a minute to make. Another applicant's two-block declaration then got 507.
- **A receipt that was already issued keeps a mistyped title,** as NOTES.md asks.

### What else was tried, with no fault found

- On the built server: odd corrections, dates, outages, names and Arabic file names; 300 ranges around
  block edges; paging, and another's cursor; blocks that are empty, chunked or repeated; a block file
  that's cut short; the blocks behind a link; and a second server on the same data.
- A 32 GiB file, up and down, and 150 large downloads at once.
- Up to 3,000 stalled bodies on logins, corrections, calendars and declarations, beside an upload.
- A real closing with 10,000 filings and 1,000 outages, a kill while it calculated, and eight openings
  at once.
- In a scene: an extension while a block is on its way, and then a power cut across the new closing.

Data that an earlier release saved wasn't tried.
