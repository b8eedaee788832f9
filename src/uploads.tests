// Sending blocks: which are taken, until when, and what a restart keeps.
import sim
import tasks
import server/scenarios { kill, power_loss, set_disk_fault, start, wait, write }
import ./samples { block_size, march }
import ./scenes {
  Attempt, Upload, begin_upload, caught_upload, jump_to, log_in, monday_window, pass, sign_up,
  with_server,
}

test "a block that keeps coming is taken if it's whole by the deadline, however long it takes"
    with scenarios {
  with_server(() => {
    size = each(80, 1000)
    upload = begin_upload(sign_up("ann"), monday_window(), [size])
    jump_to("01T14:00:00")
    attempt = upload.attempt(0, 0, "a".repeat(size))

    // That's over an hour for one size, and most of the night for the other.
    for _ in 2..size {
      expect write(attempt.connection, "a", 50s).all(reply => reply.end is :gave_up)
    }

    expect Attempt { ..attempt, rest: "a" }.finish().text_at("status") == "accepted"
  })
}

test "an upload resumes after a restart, in any order, and is accepted at its last block"
    with scenarios {
  with_server(() => {
    upload = begin_upload(sign_up("ann"), monday_window(), [block_size + 1, 5])
    for _ in 0..2 {
      expect upload.send(0, 1).int_at("remaining_bytes") == block_size + 5
    }

    kill()
    start([])
    expect upload.show().json_at("files.0.missing_blocks") == "[0]"
    expect upload.send(1, 0).text_at("status") == "uploading"
    for _ in 0..2 { expect upload.send(0, 0).text_at("status") == "accepted" }
  })
}

test "before and after closing, only the declared block is taken, from its applicant"
    with scenarios {
  with_server(() => {
    upload = begin_upload(sign_up("ann"), monday_window(), [5, 5])
    expect upload.send(0, 0).status() == 200
    for now in ["01T13:00:00", "01T15:00:00"] {
      jump_to(now)
      for bytes in ["", "iiii", "iiiij", "iiiiii", "aaaaa"] {
        expect upload.send_bytes(1, 0, bytes).text_at("error") == "mismatch"
      }

      for (file, block) in [(2, 0), (1, 1), (-1, 0), (1, -1)] {
        expect upload.send_bytes(file, block, "iiiii").status() == 404
      }

      expect Upload { ..upload, client: log_in("admin") }.send(1, 0).status() == 404
    }

    expect upload.send_bytes(1, 0, "iiiii").text_at("status") == "accepted"
  })
}

test "blocks that are sent at the same time, and more than once, each count once" with scenarios {
  with_server(() => {
    upload = begin_upload(sign_up("ann"), monday_window(), [5, 6, 7])
    replies = simulate(only: [], () => tasks.map_index(4, i => upload.send(i % 2, 0)))
    expect replies.all(reply => reply.status() == 200)
    expect upload.show().int_at("remaining_bytes") == 7
  })
}

test "an upload that closing catches may go on until its deadline, even across a restart"
    with scenarios {
  with_server(() => {
    window = monday_window()
    idle = begin_upload(sign_up("bo"), window, [5])
    upload = caught_upload(window)
    kill()
    jump_to("01T20:00:00")
    start([])
    wait(3s)
    expect upload.show().text_at("status") == "extra_time"
      and upload.deadline() == march("02T07:32:31")
    expect idle.show().text_at("status") == "late"
      and idle.send(0, 0).text_at("error") == "too_late"

    jump_to("02T07:32:30")
    expect upload.send(0, 1).status() == 200
    jump_to("02T07:32:31")
    expect upload.send(0, 2).text_at("error") == "too_late"
    expect upload.send(0, 1).text_at("status") == "late"
  })
}

test "a block that begins in time and ends too late is refused" with scenarios {
  with_server(() => {
    upload = caught_upload(monday_window())
    pass("02T07:32:20")
    slow = Upload { ..upload, client: upload.client.with_slow_body(20s) }
    expect slow.send(0, 1).text_at("error") == "too_late"
    expect upload.show().int_at("remaining_bytes") == 2 * block_size
  })
}

test "a block counts from when it's saved, and not from its last byte" with scenarios {
  with_server(() => {
    upload = caught_upload(monday_window())
    pass("02T07:32:20")
    attempt = upload.attempt(0, 1, "b".repeat(block_size))
    set_disk_fault(:slow(6s))
    expect write(attempt.connection, attempt.rest, 2m)[0].text_at("error") == "too_late"
  })
}

// This runs many times, with a crash, a power loss, a full disk or a failed sync at each step.
test "whatever fails around closing, an acknowledged block and a given deadline are kept"
    with scenarios {
  with_server(() => {
    upload = begin_upload(sign_up("ann"), monday_window(), [5, 6, 7, 8])
    jump_to("01T14:29:00")
    expect upload.send(3, 0).status() == 200
    jump_to("01T14:30:00")

    // A clock that goes back before the server has seen closing pass looks like a normal run in
    // which it hasn't. Once extra time has been given, that has to outlast the clock too.
    is_given = each(false, true)
    if is_given { wait(3s) }
    except: List<sim.FaultKind> = if is_given { [] } else { [:clock_jump] }
    replies = simulate(except: except, () => tasks.map_index(3, file => upload.send(file, 0)))

    // Only the blocks that weren't acknowledged are sent again.
    for file, reply in replies {
      answer = if reply.end is :status(200) { reply } else { upload.send(file, 0) }
      expect answer.text_at("deadline") == march("02T07:30:01")
    }

    power_loss()
    start([])
    for file in 0..4 {
      expect upload.client.get("{upload.path}/files/{file}").bytes() == upload.contents(file)
    }
  })
}
