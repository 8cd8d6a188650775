// A small grid on the real server, for the tests of bans, refusals and withdrawals.
import server/scenarios { TestClient }
import ./clients { add_authority, add_site, authority, endorse, person, sign_up, with_server }

// Ann operates the authorities and `site`. Bo operates `other_site`, which has the same root.
pub data Grid {
  ann: TestClient,
  bo: TestClient,
  site: Text,
  other_site: Text,
  root: Text,
  main: Text,
  spare: Text,
  root_to_main: Text,
  main_to_ada: Text,
  main_to_bo: Text,
  spare_to_ada: Text,
}

// The root endorses Main and Spare for /cern. Main endorses Ada, Adam and Bo until March 30, and
// Spare endorses Ada until March 5. All of those began two months ago.
pub fn with_grid(scene: fn(Grid)) {
  with_server(() => {
    (ann, bo) = (sign_up("ann"), sign_up("bo"))
    root = add_authority(ann, "/root")
    (main, spare) = (add_authority(ann, "/cern/ca"), add_authority(ann, "/cern/ca"))
    root_to_main = endorse(ann, root, authority(main, "/cern", 1), until: 100, from: -60)
    _ = endorse(ann, root, authority(spare, "/cern", 1), until: 100, from: -60)
    _ = endorse(ann, main, person("/cern/adam"), until: 30, from: -60)
    scene(Grid {
      ann,
      bo,
      site: add_site(ann, [root]),
      other_site: add_site(bo, [root]),
      root,
      main,
      spare,
      root_to_main,
      main_to_ada: endorse(ann, main, person("/cern/ada"), until: 30, from: -60),
      main_to_bo: endorse(ann, main, person("/cern/bo"), until: 30, from: -60),
      spare_to_ada: endorse(ann, spare, person("/cern/ada"), until: 5, from: -60),
    })
  })
}
