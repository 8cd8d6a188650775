// Checks that the real server tells other members nothing of a site's jobs and bans.
import server/scenarios { anonymous }
import server/two_worlds
import ./clients {
  add_authority, add_ban, add_site, endorse, march, people, person, sign_up, start_job, try_ban,
  try_change_password, try_job, with_server,
}
import ./samples { ada }

test "nobody but a site's operator can tell that it has a job" with scenarios {
  set_time_limit(5m)
  two_worlds.run(with_server, worlds => {
    (ann, bo) = (sign_up("ann"), sign_up("bo"))
    root = add_authority(bo, "/root")
    _ = endorse(bo, root, person(ada), until: 9)
    (anns, bos) = (add_site(ann, [root]), add_site(bo, [root]))
    _ = worlds.secretly(
      owner: ann,
      outsiders: [bo, anonymous()],
      () => try_job(ann, anns, ada, until: 12),
    )
    for until in [5, 12] { _ = start_job(bo, bos, ada, until) }
    _ = add_ban(bo, bos, people("/fnal"))
    _ = try_change_password(bo, "not his password", "a better one")
    worlds.also_get(["/sites/{anns}/chain?person={ada}", "/sites/{bos}/jobs?limit=1"])
  })
}

test "nobody but a site's operator can tell what its bans say" with scenarios {
  set_time_limit(5m)
  two_worlds.run(with_server, worlds => {
    (ann, bo) = (sign_up("ann"), sign_up("bo"))
    root = add_authority(bo, "/root")
    _ = endorse(bo, root, person(ada), until: 9)
    (anns, bos) = (add_site(ann, [root]), add_site(bo, [root]))

    // Either ban takes Ada's chain away, which anyone may see.
    _ = worlds.secretly_either(
      owner: ann,
      outsiders: [bo, anonymous()],
      () => ann.post("/sites/{anns}/bans", "\{\"subject\":{people(ada)},\"reason\":\"stolen\"}"),
      () => try_ban(ann, anns, people("/cern"), ends_at: march(20)),
    )
    _ = add_ban(bo, bos, people("/fnal"))
    _ = start_job(bo, bos, ada, until: 12)
    _ = try_change_password(bo, "not his password", "a better one")
    worlds.also_get(["/sites/{anns}/chain?person={ada}", "/sites/{bos}/bans?limit=1"])
  })
}
