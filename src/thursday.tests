// A window that's due on Thursday the 4th, so that extra time crosses a weekend.
import server/scenarios { Reply, TestClient, close }
import ./samples { block_size, brisk_policy }
import ./scenes {
  Upload, begin_upload, jump_to, log_in, new_clerk, open_window, sign_up, with_server,
}

pub fn thursday_window(admin: TestClient, is_sealed: Bool = false) -> Text {
  open_window(admin, "2027-03-04", brisk_policy, is_sealed).text_at("id")
}

// Carl is a clerk, and Ann and Bob are applicants.
pub data Scene {
  window: Text,
  admin: TestClient,
  carl: TestClient,
  ann: TestClient,
  bob: TestClient,
}

// It begins at 09:00 on Tuesday the 2nd.
pub fn with_window(is_sealed: Bool = false, play: fn(Scene)) {
  with_server(() => {
    jump_to("02T09:00:00")
    (admin, carl, ann, bob) = (log_in("admin"), new_clerk("carl"), sign_up("ann"), sign_up("bob"))
    play(Scene { window: thursday_window(admin, is_sealed), admin, carl, ann, bob })
  })
}

pub fn Scene.path(self, rest: Str = "") -> Text { "/windows/{@window}{rest}" }

pub fn Scene.show(self) -> Reply { @ann.get(@path()) }

pub fn Scene.open(self) -> Reply { @admin.post(@path("/opening"), "") }

// In each window, the applicant declares at 14:00 on Thursday, and their one attempt breaks off at
// 14:29. That earns 120 seconds, so they have until 07:32 on Sunday the 7th.
pub fn broken_uploads(applicant: TestClient, windows: [Text]) -> List<Upload> {
  jump_to("04T14:00:00")
  uploads = windows.map(window => begin_upload(applicant, window, [960_000]))
  jump_to("04T14:29:00")
  for upload in uploads {
    close(upload.attempt(0, 0, "a".repeat(block_size)).connection)
  }

  uploads
}

pub fn Scene.broken_upload(self, applicant: TestClient) -> Upload {
  broken_uploads(applicant, [@window])[0]
}
