import keys
import server/scenarios
import ./scene { password_of, try_login, with_server }

with scenarios
with Keys, keys.KeyChecks = scene.database_keys()

test "the first admin comes from the settings, and needs their password" {
  with_server(() => {
    expect try_login("root", "a wrong guess").status() == 401
    expect try_login("nobody", password_of("root")).status() == 401
    login = try_login("root", password_of("root"))
    expect not login.text_at("token").is_empty() and login.text_at("role") == "admin"
  })
}
