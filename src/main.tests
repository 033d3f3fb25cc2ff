// These tests run the real server beside an empty database, on a simulated network and clock.
import json
import keys { FakeKeys }
import server/db { Schema }
import server/scenarios { Reply, anonymous }
import server/test_db

with scenarios

// The test database accepts any client, so its password is empty.
with Keys, KeyChecks = FakeKeys.with_keys([("DATABASE_URL", "".bytes)])

fn password_of(name: Str) -> Text { "{name} turns valves" }

fn with_server(scene: fn()) {
  test_db.run(
    main,
    database.Migrations.steps,
    settings: ["ADMIN_NAME=root", "ADMIN_PASSWORD={password_of("root")}"],
    scene,
  )
}

fn try_login(name: Str, password: Str) -> Reply {
  anonymous().post("/login", json.object().put("name", name).put("password", password).finish())
}

test "the first admin comes from the settings, and needs their password" {
  with_server(() => {
    expect try_login("root", "a wrong guess").status() == 401
    expect try_login("nobody", password_of("root")).status() == 401
    expect not try_login("root", password_of("root")).text_at("token").is_empty()
  })
}
