# Notes

## Open questions

- Should an outage also be credited on the earlier calendars that a filing had time under? Today it
  isn't, and that's the one known way to break rule 19. Sunday is a holiday, so Ann has until 07:32 on
  Monday. An outage moves that to 07:42, and at 07:35 the holiday leaves the calendar. An outage from
  07:00 to 08:30, recorded at 08:00, then earns her nothing. Without the first one she'd have become
  late under the old calendar, and been given until 08:32.
- Is a proxy that limits each address's connections an acceptable part of rule 21? The server's library
  can give part of a rush 503 before any route can save an attempt. README.md's Limits under load lists
  when it still did.
- Should a new window's due date have a limit too? A mistyped year there still gives whoever declares
  a closing that stands, and that holds up the opening.

## Rules that must always hold

1. A deadline that I've been given never gets earlier, whatever happens to the calendar.
2. My block is taken if it arrives before my deadline, and nobody's is taken after theirs. It
   arrives when it's saved, and not at its last byte.
3. What's filed is exactly what was declared before closing: nobody uses extra time to change a file.
4. Nobody's extra time is more than the cap, and none of mine is spent while the office is closed.
5. Each second of an outage is credited once, however many records cover it.
6. A block that was acknowledged is never lost, unless a restored backup lacks it, and my receipt never
   changes.
7. Only I and the ministry's staff can see my filing, and only I can add to it or withdraw it.
8. If I began sending before closing, I get extra time to finish, as far as the cap allows. This
   holds while the server has no more accounts than README.md says that its memory can serve, and
   its disk isn't full or stalled at closing. For a bid, the attempt has to be saved by the opening.
9. Nothing that I begin at or after closing earns me any time.
10. An outage revives my late filing only if it would have done so with no change of calendar since
    I became late.
11. Nobody declares a filing while they're staff.
12. With sign-up by invitation, every new applicant has used an invitation of their own.
13. Staff can't read my bid until its window is opened, and from then on no bid there can be made,
    finished or given more time.
14. I have at most one standing bid in a window, and after my closing I can't change which it is.
15. The record of an opening never changes.
16. Only an admin can correct a window, and its policy and its seal stay as they were.
17. If my window is extended before my closing, I can upload until its new closing.
18. A refused correction changes nothing.
19. An outage never leaves me with less time than I'd have without it.
20. My filing is accepted only once the server has every block of it, even after a restore.
21. Within README.md's capacity, nobody else's uploads or downloads cost me my attempt.

## Other rules

- Extra time is the time that the remaining bytes need at the observed pace, plus a margin, plus the
  outages, up to the cap. Each filing window sets its own cap, margin and slowest pace.
- An earlier release left outages out of the measured time. A calculation that it saved stays until
  the filing is next recalculated, and for good on a receipt.
- The cap also limits credit for an outage. So an outage that lasts through all of the capped time,
  or is only recorded after it, leaves an upload late. The remedy is a new window.
- A given deadline outranks the cap. If office hours grow after a deadline was given, it stays,
  though the new calendar may count more than the cap before it.
- A deadline is given when the applicant declares their files. The closing time that a window
  advertises follows the calendar and its due date both ways, so it can still get earlier for those
  who haven't declared.
- An attempt at a block begins when the server takes up its request, even if none of the body has
  come. A request whose stated length is over 8 MiB gets 413 before that, and doesn't count. Nor does
  one that an overloaded server gives 503, or keeps waiting until closing. One that gets 429
  `busy` does count, but not the 429 for an account that makes over 3,000 requests a second.
- If an attempt can't be saved as it begins, as on a full disk, it's saved when its body ends or
  breaks off. It's lost if that fails too, or if the server stops first.
- A block that's still on its way at the deadline, or still being saved, is refused. It may take any
  time until then, but a minute's silence breaks it off.
- Blocks have to match the declaration before closing too. A replacement keeps an unfinished
  filing's closing, but starts its blocks, its pace and its outage credit again. Withdrawing gives up
  the closing.
- A filing is accepted by its last block, with no other step, and can't then be withdrawn. An
  applicant may make several filings in one window, unless it's sealed.
- A new calendar recalculates the filings that still have time, and a new outage the unfinished ones
  whose deadline is after it began. Each keeps whichever calculation gives the later deadline. A
  calendar alone revives nothing. Retracting an outage recalculates nothing, and takes back no time.
  Neither reaches a bid in a window that has been opened.
- An outage is credited to a late filing on the calendar that was in force when it became late. If
  that gives a deadline that's still to come, it's revived, and follows the latest calendar at once.
  Otherwise it stays late, and still counts as late from the same moment.
- A filing isn't late until its first calculation. That uses the latest calendar, and so does an
  attempt that's only saved after closing.
- If a filing was already late when the server was upgraded from a release that didn't save which
  calendar was in force, the one that its calculation names is used.
- Only the outages that staff record count, and those may be in the future. The server doesn't
  record its own. An outage doesn't move closing, so it's no help to someone who couldn't declare.
- A new calendar never reopens a window, and never moves its closing into the past.
- Staff enter Ramadan and the holidays by their Gregorian dates. A holiday outranks a season, seasons
  can't overlap, and office hours don't cross midnight.
- A window's cap is at most 24 office hours.
- A closed window can't be extended, even while someone's own closing is still to come. Nor can one
  that has been opened, even if the clock is set back. The title of either can still be corrected.
- Sending the due date that a window already has moves nothing, and gets `closed` as any other would.
- A correction recalculates nobody's extra time. So if the clock is set back, an extension doesn't
  reach a filing that has already had its calculation.
- Once a sealed window has closed, a declaration gets `closed` and not `already_filed`, even from a
  bidder whose own closing is later.
- An accepted bid's own closing never moves. So the time to replace it follows the window's closing
  both ways, but never ends before the bid's own.
- An unfinished bid that's replaced or withdrawn before its closing leaves the register, as any filing
  does. Whoever withdraws one may bid again while the window is open.
- A superseded bid isn't one of its applicant's 20 unfinished filings, and never delays an opening. A
  standing one delays it until its closing even if its bidder is now a clerk, who could be dismissed.
- An opening outlasts a clock that's set back. A late bid may then show `extra_time`, but takes no
  block.
- An ordinary window has no record of an opening, so asking for that gets 404.
- An account can't be deleted, and works under either setting of `SIGN_UP`. That setting has to be
  spelled exactly, and an empty one is refused.
- An invitation is for whoever sends its code first. The code is shown once and can't be revoked. It's
  expired from its `expires_at` on. A join that's refused for its name or password doesn't use it up.
- An account with an unfinished filing, even a late one, can't be made a clerk. A dismissed clerk is
  an applicant again.
- Staff keep any filing that an earlier release let them declare. They can finish it or withdraw it,
  but not replace it, since that's a new declaration.
- A block that a restore lacks earns no time once the filing has had its calculation. Until then it
  counts as not received. A bid whose window has been opened isn't asked for one.
- A late filing's blocks are kept until its applicant withdraws it, since an outage may revive it.
- A filing has 1 to 100 files, none empty, and up to 4,096 blocks, with a block size of 64 KiB to
  8 MiB. An applicant may have 20 unfinished filings, and 1,000 filings or 128 GiB in all.
- A file's name has 1 to 255 bytes, with no slash, backslash or control character. It can't be `.` or
  `..`, except in a filing that an earlier release saved.
- An outage lasts at most 90 days. A calendar has up to 200 holidays, and up to 100 seasons of up to
  366 days each.
- A calendar that an earlier release saved may have a holiday of up to 366 days, which still applies.
  The next calendar has to split it, or leave it out.
