// An edge server stages a new release of a site beside the live one, and swaps the two.

import pathindex { PathIndex }

fn upload(edit index: PathIndex<Text>, site: Str, release: Str) {
  index.make_folders("{site}/static/css")
  index.put("{site}/index.html", "home page, {release}")
  index.put("{site}/static/css/main.css", "styles, {release}")
}

fn serve(index: PathIndex<Text>, path: Str) {
  Console.print("GET {path}: {index.open(path) else "not found"}")
}

fn main() {
  var index = PathIndex<Text>.new()
  upload(edit index, "/www/shop", "release 1")
  upload(edit index, "/www/shop-next", "release 2")
  serve(index, "/www/shop/static/css/main.css")

  index.exchange("/www/shop", "/www/shop-next")
  serve(index, "/www/shop/static/css/main.css")

  // The old release is kept, in case it's needed again.
  index.make_folders("/archive")
  index.rename("/www/shop-next", "/archive/shop")
  serve(index, "/www/shop-next/index.html")
  for path in index.list("/archive") { Console.print("archived {path}") }

  index.rename("/www", "/www/shop/www") catch refusal { Console.print("refused: {refusal}") }
}
