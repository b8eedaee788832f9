// Sealed windows: who may read a bid, which one stands, and the opening.
import json
import tasks
import server/scenarios { Reply, TestClient, close, kill, power_loss, set_disk_fault, start, wait }
import ./samples { brisk_policy, checksum, declaration_json, huge_file_json, march, ramadan_json }
import ./scenes {
  Upload, begin_upload, declare, id_of, jump_to, pass, record_outage, refusal, sign_up,
}
import ./thursday { Scene, broken_uploads, thursday_window, with_window }

// The window is sealed, and Ann's first bid is accepted at 10:00 on its due date.
fn with_tender(play: fn(Scene, Upload)) {
  with_window(is_sealed: true, tender => {
    jump_to("04T10:00:00")
    first = begin_upload(tender.ann, tender.window, [5])
    first.send_all()
    play(tender, first)
  })
}

// Asks for the bid, its receipt, and its file without a range and with one.
fn Upload.read_by(self, reader: TestClient) -> List<Reply> {
  [
    reader.get(@path),
    reader.get("{@path}/receipt"),
    reader.get("{@path}/files/0"),
    reader.with_header("range", "bytes=1-2").get("{@path}/files/0"),
  ]
}

fn Upload.is_readable_by(self, reader: TestClient) -> Bool {
  replies = @read_by(reader)
  replies.map(reply => reply.status()) == [200, 200, 200, 206]
    and replies[2].bytes() == @contents(0)
}

fn Upload.is_sealed_from(self, reader: TestClient) -> Bool {
  @read_by(reader).all(reply => refusal(reply) == (403, "sealed"))
}

test "a window is sealed only if it's made so" with scenarios {
  with_tender((tender, _) => {
    expect tender.bob.get(tender.path()).json_at("sealed") == "true"
    plain = json.object().put("title", "a").put("due_on", "2027-03-04").put("policy", brisk_policy)
    made = tender.admin.post("/windows", plain.finish())
    expect made.json_at("sealed") == "false" and made.json_at("opened_at") == "null"
  })
}

test "staff can't read a bid, though they see who has bid and how much they sent" with scenarios {
  with_tender((tender, first) => {
    jump_to("04T10:05:00")
    unfinished = begin_upload(tender.bob, tender.window, [6])
    for staff in [tender.carl, tender.admin] {
      expect first.is_sealed_from(staff) and unfinished.is_sealed_from(staff)

      // Nor can they count its files, or try a guess at its contents.
      expect refusal(staff.get("{first.path}/files/1")) == (403, "sealed")
      expect Upload { ..first, client: staff }.send(0, 0).status() == 404
    }

    expect first.is_readable_by(first.client)
    expect first.read_by(tender.bob).all(reply => reply.status() == 404)

    (register, accepted) =
      (tender.carl.get(tender.path("/filings")), tender.carl.get(tender.path("/accepted")))
    expect register.text_at("items.0.status") == "accepted"
    expect accepted.text_at("items.0.applicant") == "ann"
      and accepted.int_at("items.0.total_bytes") == 5
    for list in [register, accepted] {
      expect not list.contains("file-0") and not list.contains(checksum(first.contents(0)))
    }

    expect tender.bob.get(tender.path("/filings")).status() == 403
  })
}

test "a bidder who becomes a clerk can read their own bid, and no other" with scenarios {
  with_tender((tender, first) => {
    other = begin_upload(tender.bob, tender.window, [6])
    other.send_all()
    expect tender.admin.put("/clerks/{id_of("ann")}", "").status() == 204
    expect first.is_readable_by(tender.ann)
    expect other.is_sealed_from(tender.ann)
  })
}

fn Upload.replace(self, sizes: [Int] = [6]) -> Reply {
  @client.post("{@path}/replacement", declaration_json(sizes))
}

fn Upload.replacement(self, size: Int = 6) -> Upload {
  reply = @replace([size])
  expect reply.status() == 201
  Upload { client: @client, path: "/filings/{reply.text_at("id")}", sizes: [size] }
}

fn Upload.withdraw(self) -> Reply { @client.delete(@path) }

fn Upload.status(self) -> Text { @show().text_at("status") }

test "an applicant has one standing bid in each window, accepted or not" with scenarios {
  with_tender((tender, _) => {
    (ann, bob, window) = (tender.ann, tender.bob, tender.window)
    expect refusal(declare(ann, window, [6])) == (409, "already_filed")
    other_window = thursday_window(tender.admin, is_sealed: true)
    expect declare(ann, other_window, [6]).status() == 201

    unfinished = begin_upload(bob, window, [6]).replacement()
    expect refusal(declare(bob, window, [6])) == (409, "already_filed")
    expect unfinished.withdraw().status() == 204 and declare(bob, window, [6]).status() == 201

    jump_to("04T14:30:00")
    expect refusal(declare(ann, window, [6])) == (409, "closed")
  })
}

test "of twenty declarations at once, exactly one is taken" with scenarios {
  with_tender((tender, _) => {
    replies = tasks.map_index(20, _ => declare(tender.bob, tender.window, [6]))
    expect replies.count(reply => reply.status() == 201) == 1
    expect replies.all(reply => reply.status() == 201 or refusal(reply) == (409, "already_filed"))
  })
}

test "from its closing on, an unfinished bid can't be withdrawn or replaced" with scenarios {
  with_tender((tender, _) => {
    bid = tender.broken_upload(tender.bob)
    for now in ["04T14:30:00", "07T07:31:00", "07T07:32:00"] {
      jump_to(now)
      expect refusal(bid.withdraw()) == (409, "closed")
      expect refusal(bid.replace()) == (409, "closed")
    }
  })
}

test "a replaced bid is superseded, and keeps its receipt and its files" with scenarios {
  with_tender((tender, first) => {
    receipt = first.receipt().body
    jump_to("04T14:00:00")
    second = first.replacement()
    expect first.status() == "superseded" and first.send(0, 0).text_at("status") == "superseded"
    expect tender.carl.get(tender.path("/accepted")).int_at("items.size") == 0
    expect refusal(first.replace()) == (409, "superseded")

    jump_to("04T14:10:00")
    second.send_all()
    expect refusal(second.withdraw()) == (409, "accepted")
    expect "/filings/{tender.carl.get(tender.path("/accepted")).text_at("items.0.id")}"
      == second.path
    expect tender.carl.get(tender.path("/filings")).text_at("items.0.status") == "superseded"

    pass("04T14:30:00")
    expect refusal(second.replace()) == (409, "closed") and second.status() == "accepted"
    expect [first.replace(), first.withdraw()].all(reply => refusal(reply) == (409, "superseded"))
    expect first.receipt().body == receipt
    expect first.is_readable_by(first.client)
  })
}

test "a bid stays superseded if the next is withdrawn, and its applicant may bid again"
    with scenarios {
  with_tender((tender, first) => {
    expect first.replacement().withdraw().status() == 204
    expect first.status() == "superseded"
    expect declare(tender.ann, tender.window, [7]).status() == 201
  })
}

test "superseded bids count toward the quota, and a refused replacement changes nothing"
    with scenarios {
  with_tender((tender, first) => {
    ann = tender.ann
    second = first.replacement()
    second.send_all()

    // With the 11 bytes of her two bids, these make exactly 128 GiB.
    window = thursday_window(tender.admin)
    for size in [32 << 30, 32 << 30, 32 << 30, (32 << 30) - 11] {
      expect ann.post("/windows/{window}/filings", huge_file_json(size)).status() == 201
    }

    before = tender.carl.get(tender.path("/filings")).body
    expect refusal(second.replace([1])) == (403, "over_quota")
    expect second.replace([]).status() == 400
    expect tender.carl.get(tender.path("/filings")).body == before
  })
}

test "of two replacements and a declaration at once, one replacement is taken" with scenarios {
  with_tender((tender, first) => {
    (one, other, declared) = simulate(
      only: [],
      () => tasks.all(
        () => first.replace([6]).status(),
        () => first.replace([7]).status(),
        () => declare(first.client, tender.window, [8]).status(),
      ),
    )

    expect (one, other, declared) is (201, 409, 409) | (409, 201, 409)
    expect tender.carl.get(tender.path("/filings")).int_at("items.size") == 2
  })
}

// At 11:00, the admin moves that day's closing.
fn Scene.close_at(self, closes: Str) {
  jump_to("04T11:00:00")
  expect @admin.put("/calendar", ramadan_json(closes: closes)).status() == 200
}

test "when the office closes earlier, an accepted bid can be replaced until its own closing"
    with scenarios {
  with_tender((tender, first) => {
    tender.close_at("13:00")
    jump_to("04T13:30:00")
    expect refusal(declare(tender.bob, tender.window, [5])) == (409, "closed")
    expect refusal(tender.open()) == (409, "still_open")
    jump_to("04T14:00:00")
    expect first.replacement().show().text_at("closing") == march("04T14:30:00")
  })
}

test "when the office closes later, an accepted bid can be replaced until then" with scenarios {
  with_tender((tender, first) => {
    tender.close_at("16:00")
    (now, field, answer) =
      each(("04T15:00:00", "closing", march("04T16:00:00")), ("04T16:00:00", "error", "closed"))
    jump_to(now)
    expect first.replace().text_at(field) == answer
  })
}

// Each bid in the record of an opening, as its path, its applicant and its status.
fn bids_in(record: Reply) -> List<(Text, Text, Text)> {
  List.filled_by(
    record.int_at("bids.size"),
    i => (
      "/filings/{record.text_at("bids.{i}.id")}",
      record.text_at("bids.{i}.applicant"),
      record.text_at("bids.{i}.status"),
    ),
  )
}

test "an admin opens a window once it has closed, and staff can then read the standing bid"
    with scenarios {
  with_tender((tender, first) => {
    (carl, path) = (tender.carl, tender.path("/opening"))
    jump_to("04T14:00:00")
    second = first.replacement()
    jump_to("04T14:10:00")
    second.send_all()
    jump_to("04T14:29:00")
    expect refusal(tender.open()) == (409, "still_open")

    jump_to("04T14:30:00")
    for outsider in [carl, tender.bob] { expect outsider.post(path, "").status() == 403 }
    expect carl.get(path).status() == 404 and second.is_sealed_from(carl)
    expect tender.bob.get(tender.path()).json_at("opened_at") == "null"

    record = tender.open()
    expect record.status() == 201 and bids_in(record) == [(second.path, "ann", "accepted")]
    expect record.text_at("opened_at") == march("04T14:30:00")
      and record.text_at("opened_by") == "admin"
    expect second.is_readable_by(carl) and first.is_sealed_from(carl)
    expect second.read_by(tender.bob).all(reply => reply.status() == 404)

    if each(true, false) { kill() } else { power_loss() }
    jump_to("04T15:00:00")
    start([])
    for again in [tender.open(), carl.get(path)] {
      expect again.status() == 200 and again.body == record.body
    }

    expect tender.bob.get(path).status() == 403
    expect tender.bob.get(tender.path()).text_at("opened_at") == march("04T14:30:00")
    expect tender.bob.get("/windows").text_at("items.0.opened_at") == march("04T14:30:00")
  })
}

test "a late bid is on the record for good, and stays sealed" with scenarios {
  with_tender((tender, first) => {
    jump_to("04T14:00:00")
    second = first.replacement()
    pass("04T14:31:00")
    expect second.status() == "late" and first.status() == "superseded"
    expect refusal(second.withdraw()) == (409, "closed")

    record = tender.open()
    expect bids_in(record) == [(second.path, "ann", "late")]
    expect first.is_sealed_from(tender.carl) and second.is_sealed_from(tender.carl)
    expect second.withdraw().status() == 204
    expect tender.carl.get(tender.path("/opening")).body == record.body
  })
}

test "an opening waits for a bid's extra time" with scenarios {
  with_tender((tender, first) => {
    bid = tender.broken_upload(tender.bob)
    pass("04T14:30:00")
    register = tender.carl.get(tender.path("/filings"))
    expect register.text_at("items.1.status") == "extra_time"
      and register.text_at("items.1.deadline") == march("07T07:32:00")
      and register.int_at("items.1.calculation.extra_seconds") == 120
    for now in ["07T07:31:00", "07T07:31:59"] {
      jump_to(now)
      expect refusal(tender.open()) == (409, "still_open")
    }

    jump_to("07T07:32:00")
    expect bids_in(tender.open()) == [(first.path, "ann", "accepted"), (bid.path, "bob", "late")]
  })
}

test "an outage that's recorded before the opening revives a bid" with scenarios {
  with_tender((tender, first) => {
    bid = tender.broken_upload(tender.bob)
    pass("04T14:30:00")
    jump_to("07T08:05:00")
    expect record_outage(tender.carl, "07T07:30:00", "07T08:30:00").status() == 201
    expect bid.status() == "extra_time" and bid.deadline() == march("07T08:32:00")
    jump_to("07T08:06:00")
    expect refusal(tender.open()) == (409, "still_open")
    jump_to("07T08:10:00")
    bid.send_all()
    jump_to("07T08:11:00")
    expect bids_in(tender.open())
      == [(first.path, "ann", "accepted"), (bid.path, "bob", "accepted")]
  })
}

test "a window that has no standing bid can be opened as soon as it closes" with scenarios {
  with_tender((tender, first) => {
    expect first.replacement().withdraw().status() == 204
    tender.close_at("13:00")
    jump_to("04T12:59:59")
    expect refusal(tender.open()) == (409, "still_open")
    jump_to("04T13:00:00")
    expect tender.open().json_at("bids") == "[]"
  })
}

test "an ordinary window takes several filings each, and has no seal and no opening"
    with scenarios {
  with_tender((tender, _) => {
    window = thursday_window(tender.admin)
    for size in [5, 6] {
      upload = begin_upload(tender.bob, window, [size])
      upload.send_all()
      expect upload.is_readable_by(tender.carl) and refusal(upload.replace()) == (409, "accepted")
    }

    expect tender.carl.get("/windows/{window}/filings").int_at("items.size") == 2
    for now in ["04T10:05:00", "04T14:30:00"] {
      jump_to(now)
      expect refusal(tender.admin.post("/windows/{window}/opening", "")) == (409, "not_sealed")
    }

    expect tender.carl.get("/windows/{window}/opening").status() == 404
    expect tender.admin.post("/windows/nowhere/opening", "").status() == 404
  })
}

test "after the opening, an outage helps only the filings in other windows" with scenarios {
  with_tender((tender, _) => {
    [bid, ordinary] = broken_uploads(tender.bob, [tender.window, thursday_window(tender.admin)])
      else panic("there's one in each")
    pass("04T14:30:00")
    jump_to("07T07:32:00")
    expect tender.open().status() == 201
    shown = bid.show().body

    jump_to("07T08:05:00")
    expect record_outage(tender.carl, "07T07:30:00", "07T08:30:00").status() == 201
    expect ordinary.status() == "extra_time" and ordinary.deadline() == march("07T08:32:00")
    expect tender.admin.put("/calendar", ramadan_json()).status() == 200
    expect bid.status() == "late" and bid.deadline() == march("07T07:32:00")
    expect bid.show().body == shown and refusal(bid.send(0, 0)) == (409, "too_late")
  })
}

test "an attempt that's only saved after the opening earns nothing" with scenarios {
  with_tender((tender, _) => {
    bid = begin_upload(tender.bob, tender.window, [400])
    set_disk_fault(:full)
    jump_to("04T14:29:50")
    attempt = bid.attempt(0, 0, "a".repeat(400))
    pass("04T14:30:00")
    set_disk_fault(:ok)
    wait(30s)
    expect tender.open().text_at("bids.1.status") == "late"

    shown = bid.show().body
    expect refusal(attempt.finish()) == (409, "too_late") and bid.show().body == shown
  })
}

test "an opening is final even if the clock is then set back" with scenarios {
  with_tender((tender, first) => {
    (bid, di) = (begin_upload(tender.bob, tender.window, [400]), sign_up("di"))
    pass("04T14:30:00")
    record = tender.open()
    calculation = bid.show().json_at("calculation")

    jump_to("04T14:00:00")
    expect refusal(declare(di, tender.window, [5])) == (409, "closed")
    expect [first, bid].all(own => refusal(own.replace()) == (409, "closed"))
    expect refusal(bid.send(0, 0)) == (409, "too_late")
    tender.close_at("16:00")
    expect record_outage(tender.carl, "04T12:00:00", "04T13:00:00").status() == 201
    expect bid.deadline() == march("04T14:30:00")
    expect bid.show().json_at("calculation") == calculation
    expect tender.open().body == record.body
  })
}

test "of two openings and an outage at the same time, the record agrees with the bid"
    with scenarios {
  with_tender((tender, _) => {
    bid = tender.broken_upload(tender.bob)
    pass("04T14:30:00")
    jump_to("07T08:05:00")
    (one, other, _) = simulate(
      only: [],
      () => tasks.all(
        () => tender.open().status(),
        () => tender.open().status(),
        () => record_outage(tender.carl, "07T07:30:00", "07T08:30:00"),
      ),
    )

    expect (min(one, other), max(one, other), bid.status()) is (200, 201, "late")
      | (409, 409, "extra_time")
  })
}

test "a last block that's on its way at the opening isn't taken" with scenarios {
  with_tender((tender, _) => {
    bid = begin_upload(tender.bob, tender.window, [400])
    jump_to("04T14:29:00")
    close(bid.attempt(0, 0, "a".repeat(400)).connection)
    pass("07T07:29:50")
    attempt = bid.attempt(0, 0, "a".repeat(400))
    jump_to("07T07:30:01")
    expect tender.open().text_at("bids.1.status") == "late"
    expect refusal(attempt.finish()) == (409, "too_late")
  })
}
