// These tests run the real server on a simulated network, disk and clock.
import server/scenarios { move_clock }
import ./clients { endorse, person, start_job }
import ./grids { Grid, with_grid }

fn Grid.vouch(self, issuer: Str, name: Str, until: Int, from: Int = 1) -> Text {
  endorse(@ann, issuer, person(name), until, from)
}

fn Grid.take_back(self, id: Str) { expect clients.withdraw(@ann, id).status() == 200 }

// Each endangered job's cause, and the one endorsement that it names.
fn Grid.blame(self) -> List<(Text, Text)> {
  reply = @ann.get("/sites/{@site}/endangered-jobs")
  List.filled_by(reply.int_at("items.size"), i => {
    expect reply.int_at("items.{i}.danger.endorsements.size") == 1
    (reply.text_at("items.{i}.danger.cause"), reply.text_at("items.{i}.danger.endorsements.0"))
  })
}

test "a withdrawal is still the cause once the withdrawn endorsement has ended" with scenarios {
  with_grid(grid => {
    _ = grid.vouch(grid.spare, "/cern/al", until: 4)
    spare_to_cy = grid.vouch(grid.spare, "/cern/cy", until: 4)
    from_main = [
      grid.vouch(grid.main, "/cern/al", until: 7),
      grid.vouch(grid.main, "/cern/bea", until: 7),
      grid.vouch(grid.main, "/cern/cy", until: 7, from: 5),
    ]
    for name in ["/cern/al", "/cern/bea", "/cern/cy"] {
      _ = start_job(grid.ann, grid.site, name, until: 11)
    }

    for id in from_main { grid.take_back(id) }
    move_clock(24h)
    expect grid.blame()[2] == ("expiry", spare_to_cy)
    for days in [4, 2] {
      move_clock(24h * days)
      expect grid.blame() == from_main.map(id => (copy "withdrawal", id))
    }
  })
}

test "a chain that ran its course is blamed for expiring, whatever else was withdrawn"
    with scenarios {
  with_grid(grid => {
    main_to_di = grid.vouch(grid.main, "/cern/di", until: 4)
    main_to_ed = grid.vouch(grid.main, "/cern/ed", until: 4)
    _ = grid.vouch(grid.main, "/cern/flo", until: 7)
    spare_to_ed = grid.vouch(grid.spare, "/cern/ed", until: 4)
    for name in ["/cern/di", "/cern/ed", "/cern/flo"] {
      _ = start_job(grid.ann, grid.site, name, until: 11)
    }

    grid.take_back(main_to_ed)
    move_clock(24h * 4)
    for id in [main_to_di, grid.root_to_main] { grid.take_back(id) }
    for days in [1, 2] {
      move_clock(24h * days)
      expect grid.blame()
        == [("expiry", main_to_di), ("expiry", spare_to_ed), ("withdrawal", grid.root_to_main)]
    }
  })
}
