# Notes

## Rules that must always hold

1. A deadline that I've been given never gets earlier, whatever happens to the calendar.
2. My block is taken if it arrives before my deadline, and nobody's is taken after theirs. It
   arrives when it's saved, and not at its last byte.
3. What's filed is exactly what was declared before closing: nobody uses extra time to change a file.
4. Nobody's extra time is more than the cap, and none of mine is spent while the office is closed.
5. Each second of an outage is credited once, however many records cover it.
6. A block that was acknowledged is never lost, unless a restored backup lacks it. Even after a restore,
   my filing is accepted only once the server has every block of it, and my receipt then never changes.
7. Only I and the ministry's staff can see my filing, and only I can add to it or withdraw it.
8. If I began sending before closing, I get extra time to finish, as far as the cap allows, and nobody
   else's uploads or downloads cost me that. This holds within README.md's capacity, which includes a
   proxy that limits connections. Its accepted limits are the loads that README.md lists with it, and a
   disk that's full or stalled at closing. For a bid, the attempt has to be saved by the opening.
9. Nothing that I begin at or after closing earns me any time.
10. An outage revives my late filing only if it would have done so with no change of calendar since
    I became late.
11. Nobody declares a filing while they're staff.
12. With sign-up by invitation, every new applicant has used an invitation of their own.
13. Staff can't read my bid until its window is opened, and from then on no bid there can be made,
    finished or given more time.
14. I have at most one standing bid in a window, and after my closing I can't change which it is.
15. The record of an opening never changes.
16. Only an admin can correct a window, and nobody can change its policy or its seal.
17. If my window is extended before my closing, I can upload until its new closing.
18. A refused correction changes nothing.
19. An outage never leaves me with less time than I'd have without it. The one exception is a change
    of calendar, since an outage isn't credited on the earlier calendars that I had time under.

## Other rules

### Filings and blocks

- A filing has 1 to 100 files, none empty, and up to 4,096 blocks, with a block size of 64 KiB to
  8 MiB. An applicant may have 20 unfinished filings, and 1,000 filings or 128 GiB in all.
- A file's name has 1 to 255 bytes, with no slash, backslash or control character.
- An applicant may make several filings in one window, unless it's sealed.
- Withdrawing a filing gives up its closing, which a replacement keeps.
- An attempt at a block begins when the server takes up its request, even if none of the body has
  come. A request whose stated length is over 8 MiB gets 413 before that, and doesn't count.
- If an attempt can't be saved as it begins, as on a full disk, it's saved when its body ends or
  breaks off. It's lost if that fails too, or if the server stops first.
- A late filing's blocks are kept until its applicant withdraws it, since an outage may revive it.
- A block that a restore lacks earns no time once the filing has had its calculation. Until then it
  counts as not received. A bid whose window has been opened isn't asked for one.

### Deadlines, calendars and outages

- A deadline is given when the applicant declares their files. The closing time that a window
  advertises follows the calendar and its due date both ways, so it can still get earlier for those
  who haven't declared.
- A given deadline outranks the cap. If office hours grow after a deadline was given, it stays,
  though the new calendar may count more than the cap before it.
- A window's cap is at most 24 office hours, its margin at most 1,000%, and its slowest pace from one
  byte to 1 GiB a second.
- A filing isn't late until its first calculation. That uses the latest calendar, and so does an
  attempt that's only saved after closing.
- Only the outages that staff record count, and those may be in the future. The server doesn't
  record its own. An outage doesn't move closing, so it's no help to someone who couldn't declare.
- An outage lasts at most 90 days. Retracting one recalculates nothing.
- Staff enter Ramadan and the holidays by their Gregorian dates. A holiday outranks a season, seasons
  can't overlap, and office hours don't cross midnight.
- A calendar has up to 200 holidays, and up to 100 seasons of up to 366 days each.

### Corrections and tenders

- A closed window can't be extended, even while someone's own closing is still to come.
- Sending the due date that a window already has moves nothing, and gets `closed` as any other would.
- Once a sealed window has closed, a declaration gets `closed` and not `already_filed`, even from a
  bidder whose own closing is later.
- An unfinished bid that's replaced or withdrawn before its closing leaves the register, as any filing
  does. Whoever withdraws one may bid again while the window is open.
- A superseded bid isn't one of its applicant's 20 unfinished filings, and never delays an opening. A
  standing one delays it until its closing even if its bidder is now a clerk, who could be dismissed.
- If the clock is set back after an opening, a late bid may show `extra_time`, but takes no block.

### Accounts

- An account can't be deleted. A dismissed clerk is an applicant again.
- `SIGN_UP` has to be spelled exactly, and an empty one is refused.
- An invitation is for whoever sends its code first. The code is shown once and can't be revoked. It's
  expired from its `expires_at` on. A join that's refused for its name or password doesn't use it up.

### Data that an earlier release saved

- A calculation may leave outages out of the measured time. It stays until the filing is next
  recalculated, and for good on a receipt.
- A filing that was already late may not say which calendar was in force then. An outage is credited
  to it on the one that its calculation names.
- Staff keep any filing that they were allowed to declare. They can finish it or withdraw it, but not
  replace it, since that's a new declaration.
- A filing may have a file that's called `.` or `..`, which a new one can't.
- A calendar may have a holiday of up to 366 days, which still applies. The next calendar has to split
  it, or leave it out.
