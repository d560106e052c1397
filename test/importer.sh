#!/bin/sh
# A program that uses the package has nothing of the package's to prove, even with records that
# the claims can't compare, such as floats.
set -eu

package=$(pwd)
app=$(mktemp -d)
trap 'rm -rf "$app"' EXIT
cd "$app"
cp "$package/package.stet" .
mkdir src
cat > src/main.stet <<'END'
import local/pathindex { PathIndex }

fn main() {
  var index = PathIndex<F64>.new()
  index.make_folders("/a/b")
  index.put("/a/b/c", 0.5)
  index.put("/d", 1.5)
  index.rename("/a/b", "/b")
  index.exchange("/a", "/b")
  index.remove_tree("/b")
  index.walk("/", (path, _) => Console.print(path))
  Console.print("{index.remove_file("/d")} {index.open("/a/c") else 0.0}")
  Console.print("{index.list("/").size} {index.children("/").size}")
}
END

stet add "$package" local/pathindex > /dev/null
stet prove --time-limit 120
test "$(stet run src/main.stet | tr '\n' ' ')" = "/a /a/c /d 1.5 0.5 2 1 "
