// Lists a job that needs 35 searches of a tangle, since a page has to finish at least one job.
// README.md says how to run it.
import exec
import json
import web { Client }
import /test/calls { add_authority, day, join, start_job, tangled_person, timed, vouch }

fn main() {
  server = calls.start()
  ann = Client { ..join("ann"), timeout: 6m }
  (_, tangle) = calls.build_tangle(join("rogue"))
  root = add_authority(ann, "/root")
  site = calls.add_site(ann, root)
  _ = vouch(ann, root, tangled_person, until: 0)
  job = start_job(ann, site, tangled_person, until: 35)
  subject = json.object()
    .put("type", "authority")
    .put("authority", tangle[0])
    .put("prefix", "/")
    .put("max_length", 32)
  for i in 0..35 {
    renewal =
      json.object().object("subject", subject).put("starts_at", day(i)).put("ends_at", day(i + 1))
    _ = ann.post_json<calls.Saved>("/authorities/{root}/endorsements", renewal.finish())
  }

  page = timed("list it", () => ann.get_json<json.Tree>("/sites/{site}/jobs"))
  if page.at("items").item(0).at("id").text() != job { panic("the job isn't listed") }
  _ = exec.stop(server, :term, 10s)
}
