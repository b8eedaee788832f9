// After a restore, the store may record blocks that the disk lacks. A backup copies the blocks
// after the store, and a filing that's withdrawn or replaced in between takes its blocks with it.
import settings
import server/rules
import ./access
import ./block_files { BlockFiles }
import ./state { database }

// Call this at startup. An accepted filing's blocks are never removed, and a bid can't be finished
// once its window has been opened, so it leaves those alone.
pub fn ask_for_lost_blocks() {
  (saved, disk) = (database.state(), settings.Given<BlockFiles>.get())
  for id in saved.filings.all_by(it => it.unfinished).keys() {
    filing = saved.filings.get(id) else panic("a row in an index is there")
    if filing.received_bytes() == 0 or saved.is_opened(filing.window) { continue }

    sizes = access.block_sizes(saved, filing.applicant, id)
      else panic("a filing is saved with its declaration")
    var lost = List<(Size, Size)>()
    for number, size in sizes {
      if filing.has_block(number) and not disk.has(id, number, size) { lost.push((number, size)) }
    }

    if not lost.is_empty() { ask_again(id, lost) }
  }
}

// `lost` has each block's number and size.
fn ask_again(id: Str, lost: [(Size, Size)]) {
  database.change(rules.no_caller(), (state, tx) => {
    tx.allow_when_full()  // It adds a few bytes for each block, and the server has to start.
    var filing = state.filings.get(id) else panic("nothing else runs at startup")
    if state.is_opened(filing.window) { panic("nothing else runs at startup") }
    filing.lose_blocks(lost)
    state.filings.put(id, filing)
    tx.log_after_commit("filing {id} has to send {lost.size} blocks again, which the disk lacks")
  })
}
