// The order of a list, and its pages.
import server/scenarios { Reply }
import ./scenes { declare, record_outage }
import ./thursday { thursday_window, with_window }

fn ids_in(page: Reply) -> List<Text> {
  List.filled_by(page.int_at("items.size"), i => page.text_at("items.{i}.id"))
}

test "a page has the 50 newest windows, or from 1 to 200 if that's asked for" with scenarios {
  with_window(scene => {
    later = List.filled_by(50, _ => thursday_window(scene.admin)).reversed()
    first = scene.ann.get("/windows")
    expect ids_in(first) == later

    rest = scene.ann.get("/windows?from={first.text_at("next")}")
    expect ids_in(rest) == [scene.window] and rest.json_at("next") == "null"
    expect ids_in(scene.ann.get("/windows?limit=200")) == later + [scene.window]
    for limit in [0, 201] {
      expect scene.ann.get("/windows?limit={limit}").status() == 400
    }
  })
}

test "filings and outages are listed newest first" with scenarios {
  with_window(scene => {
    filings = List.filled_by(3, _ => declare(scene.ann, scene.window, [5]).text_at("id"))
    expect ids_in(scene.ann.get("/filings")) == filings.reversed()

    // That's by when they were recorded, and not by when they began.
    outages = ["02", "03", "01"].map(day => {
      record_outage(scene.carl, "{day}T10:00:00", "{day}T10:30:00").text_at("id")
    })

    expect ids_in(scene.ann.get("/outages")) == outages.reversed()
  })
}
