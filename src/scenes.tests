// Steps for the tests that run the real server on a simulated network, disk and clock. Each scene
// begins on Monday 2027-03-01, just after noon in Riyadh.
import json
import server/scenarios {
  Reply, TestClient, anonymous, as_user, checkpoint, close, move_clock, wait, write,
}
import ./extra_time { Policy }
import ./main
import ./samples {
  block_of, block_size, declaration_json, march, moment, one_block_json, sample_policy,
}

pub fn with_server(scene: fn()) {
  scenarios.run(main.main, settings: ["ADMIN_NAME=admin", "ADMIN_PASSWORD=admin password"], scene)
}

pub fn enter(path: Str, name: Str) -> TestClient {
  as_user(name).with_login(anonymous().post(path, "name={name}&password={name}+password", :form))
}

pub fn sign_up(name: Str) -> TestClient { enter("/join", name) }
pub fn log_in(name: Str) -> TestClient { enter("/login", name) }

pub fn id_of(name: Str) -> Text {
  anonymous().post("/login", "name={name}&password={name}+password", :form).text_at("id")
}

pub fn new_clerk(name: Str) -> TestClient {
  clerk = sign_up(name)
  expect log_in("admin").put("/clerks/{id_of(name)}", "").status() == 204
  clerk
}

pub fn refusal(reply: Reply) -> (Int, Text) { (reply.status(), reply.text_at("error")) }

// Moves the clock to that time in March, which may have milliseconds.
pub fn jump_to(day_and_time: Str) {
  move_clock(Duration.from_ms(moment(day_and_time).ms() - checkpoint().at))
}

pub fn open_window(
  admin: TestClient,
  due_on: Str = "2027-03-01",
  policy: Policy = sample_policy,
  is_sealed: Bool = false,
) -> Reply {
  var window = json.object().put("title", "Licences").put("due_on", due_on).put("policy", policy)
  if is_sealed { window = window.put("sealed", true) }
  admin.post("/windows", window.finish())
}

pub fn monday_window() -> Text { open_window(log_in("admin")).text_at("id") }

pub fn declare(applicant: TestClient, window: Str, sizes: [Int]) -> Reply {
  applicant.post("/windows/{window}/filings", declaration_json(sizes))
}

// A filing of sample files, and the client that sends it.
pub data Upload { client: TestClient, path: Text, sizes: List<Int> }

pub fn begin_upload(client: TestClient, window: Str, sizes: [Int]) -> Upload {
  Upload {
    client,
    path: "/filings/{declare(client, window, sizes).text_at("id")}",
    sizes: copy sizes,
  }
}

// Declares one file, which has just that block.
pub fn begin_one_block(client: TestClient, window: Str, block: [u8]) -> Upload {
  id = client.post("/windows/{window}/filings", one_block_json(block)).text_at("id")
  Upload { client, path: "/filings/{id}", sizes: [block.size] }
}

pub fn Upload.send_bytes(self, file: Int, block: Int, bytes: [u8]) -> Reply {
  @client.call_with_bytes("PUT", "{@path}/files/{file}/blocks/{block}", bytes)
}

pub fn Upload.send(self, file: Int, block: Int) -> Reply {
  @send_bytes(file, block, block_of(file, block, @sizes[file]))
}

pub fn Upload.show(self) -> Reply { @client.get(@path) }

pub fn Upload.receipt(self) -> Reply { @client.get("{@path}/receipt") }

pub fn Upload.send_all(self) {
  for file, size in @sizes {
    for block in 0..size.ceil_div(block_size) { expect @send(file, block).status() == 200 }
  }
}

pub fn Upload.contents(self, file: Int) -> List<u8> {
  size = @sizes[file]
  List.filled_by(size.ceil_div(block_size), block => block_of(file, block, size)).join([])
}

pub fn Upload.deadline(self) -> Text { @show().text_at("deadline") }

// A block that's on its way, with the bytes that are still to be sent on its connection.
pub data Attempt { connection: Text, rest: Text }

// Sends the request's head and the block's first byte, and then pauses.
pub fn Upload.attempt(
  self,
  file: Int,
  block: Int,
  body: Str,
  connection: Str = "upload",
  pause: Duration = 10ms,
) -> Attempt {
  head = "PUT {@path}/files/{file}/blocks/{block} HTTP/1.1\r\nhost: 127.0.0.1\r\n"
    + @client.headers.map(((name, value)) => "{name}: {value}\r\n").join("")
    + "content-length: {body.size}\r\n\r\n"
  _ = write(connection, head + body[..1], pause)
  Attempt { connection, rest: body[1..] }
}

pub fn Attempt.finish(self) -> Reply {
  [reply] = write(@connection, @rest, 5s) else panic("a request gets one reply")
  close(@connection)
  reply
}

// Ann sends a block at 14:29, and has two more to send. That's a pace of about 1,092 bytes a
// second, which earns 151 seconds.
pub fn caught_upload(window: Str) -> Upload {
  upload = begin_upload(sign_up("ann"), window, [3 * block_size])
  jump_to("01T14:29:00")
  expect upload.send(0, 0).status() == 200
  upload
}

// Passes that time, and lets the server notice.
pub fn pass(day_and_time: Str) {
  jump_to(day_and_time)
  wait(3s)
}

pub fn record_outage(clerk: TestClient, from: Str, until: Str) -> Reply {
  outage = json.object().put("start", march(from)).put("end", march(until)).put("reason", "network")
  clerk.post("/outages", outage.finish())
}
