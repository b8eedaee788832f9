// Tests of the whole server, which find every route by themselves. Each subject has a file of its
// own for its scenes, and scenes.tests has the steps that they share.
import server/access_test { Customer }
import server/request_search
import server/scenarios
import ./samples { block_size, declaration_json, ramadan_json }
import ./scenes {
  Upload, begin_upload, log_in, monday_window, new_clerk, open_window, record_outage, sign_up,
  with_server,
}

// An applicant with one filing that's accepted, one that's under way and a bid that they've
// replaced, and the staff who serve them.
fn set_up_customer(name: Str) -> Customer {
  (applicant, spare) = (sign_up(name), log_in(name))
  (admin, clerk, window) = (log_in("admin"), new_clerk("clerk-{name}"), monday_window())
  expect admin.put("/calendar", ramadan_json()).status() == 200
  expect record_outage(clerk, "01T12:00:00", "01T12:30:00").status() == 201
  for is_replaced in [true, false] {
    sizes: List<Int> = if is_replaced { [5, block_size + 1] } else { [5] }
    declaration = declaration_json(sizes).replace("file-", name)
    var id = applicant.post("/windows/{window}/filings", declaration).text_at("id")
    if is_replaced {
      id = applicant.post("/filings/{id}/replacement", declaration).text_at("id")
    }

    expect Upload { client: applicant, path: "/filings/{id}", sizes }.send(0, 0).status() == 200
  }

  bid = begin_upload(applicant, open_window(admin, is_sealed: true).text_at("id"), [5])
  bid.send_all()
  expect applicant.post("{bid.path}/replacement", declaration_json([6])).status() == 201
  expect admin.patch("/windows/{window}", `{"title": "Permits", "due_on": "2027-03-02"}`).status()
    == 200

  Customer {
    people: [applicant],
    staff: [admin, clerk],
    staff_only: [
      "/clerks/*",
      "POST /invitations",
      "PUT /calendar",
      "POST /windows",
      "PATCH /windows/:id",
      "/windows/:id/accepted",
      "GET /windows/:id/filings",
      "/windows/:id/opening",
      "POST /outages",
      "DELETE /outages/:id",
    ],
    leavers: [(spare, spare.new_request("POST", "/logout", ""))],
  }
}

test "each route keeps applicants apart" with scenarios {
  set_time_limit(5m)
  access_test.run(with_server, set_up_customer, [
    // Windows, outages and the calendar are the same for everyone.
    :shared_input("POST /windows/:id/filings", "id"),
    :shared("GET /windows"),
    :shared("GET /windows/:id"),
    :shared("GET /outages"),
    :shared("GET /calendar"),
  ])
}

test "no sequence of requests breaks a rule or gets a 500" (seed: request_search.Seed)
    with scenarios {
  set_time_limit(5m)
  request_search.run(with_server, seed, set_up_customer)
}
