// Runs a full site that has as many bans as it may, on the built server.
import exec
import json
import tasks
import web { Client }
import ./calls {
  Jobs, Saved, add_authority, add_site, day, delegate, join, start_job, timed, vouch,
}

fn ban(api: Client, site: Str, field: Str, value: Str, ends_at: Moment = day(9)) -> Text {
  kind = if field == "prefix" { "people" } else { "authority" }
  subject = json.object().put("type", kind).put(field, value)
  body = json.object().object("subject", subject).put("ends_at", ends_at).finish()
  api.post_json<Saved>("/sites/{site}/bans", body).id
}

fn has_room(api: Client, site: Str, ends_at: Moment = day(9)) -> Bool {
  _ = ban(api, site, "prefix", "/one/more", ends_at) catch e {
    if e.code == "409" { return false }
    fail e
  }

  true
}

fn main() {
  server = calls.start()
  ann = join("ann")
  root = add_authority(ann, "/root")
  site = add_site(ann, root)

  // Each of 10,000 people has a chain through a lab, and a longer-lasting one through `rogue`.
  labs = tasks.map_index(20, 32, i => add_authority(ann, "/lab{i}"))
  rogue = add_authority(ann, "/rogue")
  for id in labs + [rogue] { _ = delegate(ann, root, id, until: 9) }
  _ = tasks.map_index(10_000, 32, i => {
    _ = vouch(ann, rogue, "/cern/person{i}", until: 9)
    vouch(ann, labs[i % 20], "/cern/person{i}", until: 6)
  })

  // These jobs need `rogue`, and are older than its bans.
  _ = tasks.map_index(1000, 32, i => start_job(ann, site, "/cern/person{i}", until: 7))
  on_rogue = tasks.map_index(5000, 32, _ => ban(ann, site, "authority", rogue)).sorted()
  _ = tasks.map_index(4999, 32, i => ban(ann, site, "prefix", "/cern/thief{i}"))
  if not has_room(ann, site, Clock.now() + 10s) or has_room(ann, site) {
    panic("the quota is wrong")
  }

  _ = tasks.sleep(10s)
  if not has_room(ann, site) or has_room(ann, site) { panic("an ended ban isn't replaced") }
  _ = ann.request("/sites/{site}/bans/{on_rogue[0]}", web.Request { method: "DELETE" })
  if not has_room(ann, site) { panic("a lifted ban isn't replaced") }

  _ = timed("start 99,000 jobs", () => {
    tasks.map_index(99_000, 32, i => start_job(ann, site, "/cern/person{i % 10_000}", until: 5))
  })

  // Each danger names 4,999 bans, so the pages are short.
  var count = 0, from = ""
  loop {
    path: Url = "/sites/{site}/endangered-jobs?limit=1000&from={from}"
    page = timed("a page", () => ann.get_json<Jobs>(path))
    if page.items.any(job => job.danger?.cause != "ban" or job.danger?.bans != on_rogue[1..]) {
      panic("the wrong bans are named")
    }

    count += page.items.size
    from = page.next else break
  }

  if count != 1000 { panic("the wrong jobs are listed") }

  why = calls.ask_why(ann, site, "/cern/person0", at: day(7))
  if why.cause != "ban" or why.bans.map(shown => shown.id) != on_rogue[1..] {
    panic("the wrong bans are shown")
  }

  _ = exec.stop(server, :term, 10s)
}
