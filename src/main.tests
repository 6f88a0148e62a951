// These tests run the real server on a simulated network, disk and clock.
import json
import server/scenarios { Reply, TestClient, anonymous, as_user, kill, start }

with scenarios

fn with_server(scene: fn()) {
  scenarios.run(main, settings: ["MANAGER_NAME=meg", "MANAGER_PASSWORD=meg password"], scene)
}

fn try_login(name: Str, password: Str) -> Reply {
  anonymous().post("/login", json.object().put("name", name).put("password", password).finish())
}

fn log_in(name: Str) -> TestClient { as_user(name).with_login(try_login(name, "{name} password")) }

fn post_picture(manager: TestClient, url: Str, width: Int, height: Int) -> Reply {
  body = json.object().put("url", url).put("width", width).put("height", height)
  manager.post("/pictures", body.finish())
}

test "a picture is added once, and outlasts a crash" {
  with_server(() => {
    meg = log_in("meg")
    expect post_picture(meg, "https://example.com/a.jpg", 900, 500).status() == 201

    kill()
    start([])
    expect post_picture(meg, "https://example.com/a.jpg", 900, 500).text_at("error")
      == "duplicate_url"
  })
}

test "a picture needs a manager, a web address and a size" {
  with_server(() => {
    meg = log_in("meg")
    expect post_picture(anonymous(), "https://example.com/a.jpg", 900, 500).status() == 401
    for url in ["", "a.jpg", "javascript:alert(1)", "file:///a.jpg", "https:///a.jpg"] {
      expect post_picture(meg, url, 900, 500).status() == 400
    }

    expect post_picture(meg, "https://example.com/a.jpg", 0, 500).status() == 400
    expect post_picture(meg, "https://example.com/a.jpg", 900, 100_001).status() == 400
  })
}
