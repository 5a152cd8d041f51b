import keys
import tasks
import server/db { Schema }
import server/scenarios {
  anonymous, becomes_true, consistently, set_peer, silence_connections, wait,
}
import server/test_db
import ../database
import ../main
import ../scenes { lay_out, log, manager, server_keys, with_server }

with scenarios, Keys, keys.KeyChecks = server_keys()

fn health() -> Int { anonymous().get("/healthz").status() }

// The ten seconds include the time that the replies take.
fn expect_soon(status: Int) {
  began = Clock.monotonic()
  expect becomes_true(10s, () => health() == status)
  expect Clock.monotonic() - began <= 10s
}

test "the server is unhealthy while the database is away, and recovers by itself" {
  with_server(() => {
    _ = lay_out(1, 1)
    expect health() == 200
    set_peer("sql", :down)
    expect_soon(503)
    set_peer("sql", :ok)
    expect_soon(200)
    expect manager().get("/progress").status() == 200
  })
}

test "health follows the database, however it's lost and for however long" {
  (fault, length) = (each(scenarios.PeerResponse.down, :stall, :drop), each(1s, 3m))
  with_server(() => {
    _ = lay_out(1, 1)
    for _ in 0..2 {
      set_peer("sql", fault)
      expect_soon(503)
      expect consistently(length, () => health() == 503)

      set_peer("sql", :ok)
      expect_soon(200)
      expect log(manager(), 0, 0, :gas).status() == 201
    }
  })
}

test "the server is soon healthy after a failover that leaves its connections silent" {
  with_server(() => {
    _ = lay_out(1, 1)
    expect health() == 200
    silence_connections("sql")
    wait(1s)
    expect_soon(200)
    expect manager().get("/progress").status() == 200
  })
}

fn hold_turn(seconds: Int) {
  with db.Pool = db.new_pool(), db.Db = test_db.of_scene() {
    db.transaction_no_retry(tx => {
      for _ in 0..seconds {
        _ = tx.one<Int>("select id from turn for update")
        _ = tasks.sleep(1s)
      }
    })
  }
}

test "writes that wait their turn leave the server healthy, even if they have every connection" {
  pool = each(1, 16)
  test_db.run(main.main, database.Migrations.steps, settings: ["SQL_POOL={pool}"], () => {
    _ = lay_out(1, 1)
    began = Clock.monotonic()
    _ = tasks.map_index(22, i => {
      if i == 0 { return hold_turn(15) }
      _ = tasks.sleep(1s)
      if i == 1 {
        expect consistently(12s, () => health() == 200)
        expect Clock.monotonic() - began < 15s
      } else {
        expect log(manager(), 0, 0).status() == 201
        expect Clock.monotonic() - began >= 15s
      }
    })
  })
}
