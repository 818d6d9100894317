// How the server starts, and what it says of its health. The scenes about its routes are in
// scenes/, by subject, and the helpers that they share are in scenes/support/.
import keys { FakeKeys }
import server/scenarios { anonymous, becomes_true, run_command, set_peer, start, wait }
import server/test_db
import ./scenes/support/calls { admin }

// ## Starting

fn table_names() -> List<List<Text?>> {
  test_db.rows("select tablename from pg_tables where schemaname = current_schema()")
}

test "an unknown TIME_ZONE stops the start, before the database is changed" with main {
  test_db.run(main, [], autostart: false, () => {
    for name in ["Mars/Olympus", "PST8", "+02:00", "../UTC"] {
      stopped = run_command("TIME_ZONE={name}")
      expect stopped.exit_code == 2 and stopped.stderr.contains("TIME_ZONE")
    }

    expect table_names().is_empty()
    start(["TIME_ZONE=Europe/Berlin"])
    expect becomes_true(1m, () => anonymous().get("/healthz").end is :status(200))
    expect not table_names().is_empty()
  })
}

// These two tests have keys of their own, so they can't take main.fakes's.
fn expect_start_to_need_admin_token() {
  test_db.run(main, [], autostart: false, () => {
    stopped = run_command("")
    expect stopped.exit_code == 2 and stopped.stderr.contains("ADMIN_TOKEN")
  })
}

test "the start stops with no ADMIN_TOKEN"
    with scenarios, Keys, KeyChecks = FakeKeys.with_keys([("DATABASE_URL", "".bytes)]) {
  expect_start_to_need_admin_token()
}

test "the start stops with an ADMIN_TOKEN of 15 bytes"
    with scenarios,
      Keys, KeyChecks =
        FakeKeys.with_keys([("DATABASE_URL", "".bytes), ("ADMIN_TOKEN", "fifteen letters".bytes)]) {
  expect_start_to_need_admin_token()
}

// ## Health

test "/healthz gets 503 while Postgres can't be reached, and 200 once it's back" with main {
  with_server(() => {
    expect anonymous().get("/healthz").status() == 200

    set_peer("sql", :down)
    wait(10s)
    expect admin().get("/families").status() == 503
    health = anonymous().get("/healthz")
    expect health.status() == 503
    for secret in ["127.0.0.1", "5432", "app", "postgres"] {
      expect not health.body.lower_ascii().contains(secret)
    }

    set_peer("sql", :ok)
    wait(10s)
    expect anonymous().get("/healthz").status() == 200
  })
}

test "however Postgres goes away, /healthz soon says just what other calls find" with main {
  outage: scenarios.PeerResponse = each(:down, :drop, :stall)
  with_server(() => {
    for (state, status) in [(outage, 503), (:ok, 200), (outage, 503), (:ok, 200)] {
      set_peer("sql", state)
      wait(10s)
      asked_at = Clock.now()
      expect anonymous().get("/healthz").status() == status
      expect Clock.now() - asked_at < 5s
      expect (admin().get("/families").end is :status(200)) == (status == 200)
    }
  })
}
