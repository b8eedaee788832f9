// Sealed windows: who may read a bid, which one stands, and the opening.
import json
import server/scenarios { Reply, TestClient }
import ./extra_time { Policy }
import ./samples { checksum }
import ./scenes {
  Upload, begin_upload, id_of, jump_to, log_in, new_clerk, open_window, sign_up, with_server,
}

const policy = Policy { cap_seconds: 7200, margin_percent: 25, slowest_pace: 10_000 }

data Tender { window: Text, admin: TestClient, carl: TestClient, bob: TestClient, first: Upload }

// The window is due on Thursday the 4th, and Ann's first bid is accepted at 10:00 that day. Bob is
// an applicant, and Carl is a clerk.
fn with_tender(scene: fn(Tender)) {
  with_server(() => {
    (admin, carl, bob, ann) = (log_in("admin"), new_clerk("carl"), sign_up("bob"), sign_up("ann"))
    window = open_window(admin, "2027-03-04", policy, is_sealed: true).text_at("id")
    jump_to("04T10:00:00")
    first = begin_upload(ann, window, [5])
    first.send_all()
    scene(Tender { window, admin, carl, bob, first })
  })
}

fn Tender.path(self, rest: Str = "") -> Text { "/windows/{@window}{rest}" }

fn Tender.ordinary_window(self) -> Text { open_window(@admin, "2027-03-04", policy).text_at("id") }

fn refusal(reply: Reply) -> (Int, Text) { (reply.status(), reply.text_at("error")) }

// Asks for the bid, its receipt, and its file without a range and with one.
fn Upload.read_by(self, reader: TestClient) -> List<Reply> {
  [
    reader.get(@path),
    reader.get("{@path}/receipt"),
    reader.get("{@path}/files/0"),
    reader.with_header("range", "bytes=1-2").get("{@path}/files/0"),
  ]
}

fn Upload.is_readable_by(self, reader: TestClient) -> Bool {
  replies = @read_by(reader)
  replies.map(reply => reply.status()) == [200, 200, 200, 206]
    and replies[2].bytes() == @contents(0)
}

fn Upload.is_sealed_from(self, reader: TestClient) -> Bool {
  @read_by(reader).all(reply => refusal(reply) == (403, "sealed"))
}

test "a window is sealed only if it's made so" with scenarios {
  with_tender(tender => {
    expect tender.bob.get(tender.path()).json_at("sealed") == "true"
    plain = json.object().put("title", "a").put("due_on", "2027-03-04").put("policy", policy)
    expect tender.admin.post("/windows", plain.finish()).json_at("sealed") == "false"
  })
}

test "staff can't read a bid, though they see who has bid and how much they sent" with scenarios {
  with_tender(tender => {
    jump_to("04T10:05:00")
    (first, unfinished) = (tender.first, begin_upload(tender.bob, tender.window, [6]))
    for staff in [tender.carl, tender.admin] {
      expect first.is_sealed_from(staff) and unfinished.is_sealed_from(staff)

      // Nor can they count its files, or try a guess at its contents.
      expect refusal(staff.get("{first.path}/files/1")) == (403, "sealed")
      expect Upload { ..first, client: staff }.send(0, 0).status() == 404
    }

    expect first.is_readable_by(first.client)
    expect first.read_by(tender.bob).all(reply => reply.status() == 404)

    (register, accepted) =
      (tender.carl.get(tender.path("/filings")), tender.carl.get(tender.path("/accepted")))
    expect register.text_at("items.0.status") == "accepted"
    expect accepted.text_at("items.0.applicant") == "ann"
      and accepted.int_at("items.0.total_bytes") == 5
    for list in [register, accepted] {
      expect not list.contains("file-0") and not list.contains(checksum(first.contents(0)))
    }

    expect tender.bob.get(tender.path("/filings")).status() == 403
  })
}

test "a bidder who becomes a clerk can read their own bid, and no other" with scenarios {
  with_tender(tender => {
    other = begin_upload(tender.bob, tender.window, [6])
    other.send_all()
    expect tender.admin.put("/clerks/{id_of("ann")}", "").status() == 204
    expect tender.first.is_readable_by(tender.first.client)
    expect other.is_sealed_from(tender.first.client)
  })
}
