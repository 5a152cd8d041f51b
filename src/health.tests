import keys
import server/scenarios { anonymous, becomes_true, set_peer }
import ./scenes { lay_out, manager, server_keys, with_server }

with scenarios, Keys, keys.KeyChecks = server_keys()

fn health() -> Int { anonymous().get("/healthz").status() }

// The ten seconds include the time that the replies take.
fn expect_soon(status: Int) {
  began = Clock.monotonic()
  expect becomes_true(10s, () => health() == status)
  expect Clock.monotonic() - began <= 10s
}

test "the server is unhealthy while the database is away, and recovers by itself" {
  with_server(() => {
    _ = lay_out(1, 1)
    expect health() == 200
    set_peer("sql", :down)
    expect_soon(503)
    set_peer("sql", :ok)
    expect_soon(200)
    expect manager().get("/progress").status() == 200
  })
}
