// What callers are shown of a filing.
import format
import json { Json }
import server/members { Members }
import ./calculation { Calculation }
import ./declaration { Declaration }
import ./extra_time { Policy }
import ./filing { Filing, Status }
import ./riyadh { Instant }
import ./state { State }

pub fn applicant_name(accounts: Members, filing: Filing) -> Text {
  accounts.get(filing.applicant)?.name else panic("an account is never removed")
}

// Returns none until the filing has had its calculation. `policy` is its window's.
pub fn calculation_of(filing: Filing, policy: Policy) -> Calculation? {
  filing.extension.map(extension => Calculation.of(extension, policy))
}

pub data Summary {
  id: Text,
  window: Text,
  status: Status,
  closing: Text,
  deadline: Text,
  total_bytes: Size,
  remaining_bytes: Size,
}

pub Summary is Json

pub fn summary(id: Str, filing: Filing, now: Instant) -> Summary {
  Summary {
    id,
    window: filing.window,
    status: filing.status(now),
    closing: riyadh.text(filing.closing),
    deadline: riyadh.text(filing.deadline()),
    total_bytes: filing.total_bytes,
    remaining_bytes: filing.remaining_bytes(),
  }
}

pub data FileProgress { name: Text, size: Int, missing_blocks: List<Int> }

// All that a client needs to resume an upload.
pub data Detail {
  summary: format.Flat<Summary>,
  block_size: Int,
  files: List<FileProgress>,
  calculation: Calculation?,
}

pub Detail is Json { writes_null = true }

pub fn detail(
  state: State,
  id: Str,
  filing: Filing,
  declaration: Declaration,
  now: Instant,
) -> Detail {
  var files = List<FileProgress>()
  for position, file in declaration.files {
    var missing_blocks = List<Int>()
    for index, block in declaration.blocks_of(position) else panic("that file is in the list") {
      if not filing.has_block(block.number) { missing_blocks.push(index) }
    }

    files.push(FileProgress { name: file.name, size: file.size, missing_blocks })
  }

  Detail {
    summary: format.Flat(summary(id, filing, now)),
    block_size: declaration.block_size,
    files,
    calculation: calculation_of(filing, state.window_of(filing).policy),
  }
}
