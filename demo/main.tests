import system { FakeLog, FakeStdout }

test "the new release goes live, and the old one is archived" {
  var stdout = FakeStdout.new()
  code = with Console = edit stdout, Log = FakeLog.new() { main() }
  expect code == 0
  expect stdout.out.utf8_lossy().lines() == [
    "GET /www/shop/static/css/main.css: styles, release 1",
    "GET /www/shop/static/css/main.css: styles, release 2",
    "GET /www/shop-next/index.html: not found",
    "archived /archive/shop",
    "archived /archive/shop/index.html",
    "archived /archive/shop/static",
    "archived /archive/shop/static/css",
    "archived /archive/shop/static/css/main.css",
    "refused: /www can't move inside itself",
  ]
}
