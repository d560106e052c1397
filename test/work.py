#!/usr/bin/env python3
"""Checks that an open reads only the nodes on its way, a move only those along its cuts, and
`children` only those beside the paths that it returns.

Each call is made on a whole index, and on one whose other nodes have been thrown away. `stet eval`
counts the work exactly, so a call that so much as looked at another node would differ.
"""

import json
import subprocess
import sys

SETUP = """
fn sites(fill: Fill, file_count: Int) -> PathIndex<Int> {
  var index = PathIndex<Int> { tree: Tree.new(Shape { leaves: fill, branches: fill }), size: 0 }
  for n in 0..file_count {
    file = n * 7919 % file_count
    index.make_folders("/{file % 4}/{file % 7}")
    index.put("/{file % 4}/{file % 7}/{file}", file)
  }
  index
}
fn keep_only(edit index: PathIndex<Int>, places: [Str], margin: Int) -> Bool {
  (all, before) = (index.list("/"), tree.level_sizes(index.tree).sum())
  ranks = places.map(place => all.partition_point(path => path < place))
  tree.hollow(edit index.tree, ranks, margin)
  4 * tree.level_sizes(index.tree).sum() < before
}
"""

TREES = ["Fill { least: 2, most: 4 }, 4000", "Fill { least: 4, most: 16 }, 30_000"]

# A node at a cut may be merged with a neighbor, and then with the next.
MARGIN = 2


def cuts(*paths):
    """A path's own key, both ends of its contents, and the tree's left edge, which gives its height."""
    return [""] + [path + end for path in paths for end in ["", "/", "0"]]


def opened(path):
    return f'index.open("{path}")', [path], 0


def moved(call, first, second):
    return f'index.{call}("{first}", "{second}")', cuts(first, second), MARGIN


def children(folder, count):
    """The folder holds `count` folders, named by number. Only the ends of each may be read."""
    paths = [f"{folder.rstrip('/')}/{name}" for name in range(count)]
    return f'index.children("{folder}")', cuts(folder, *paths), 1


CALLS = [
    opened("/0/0/0"),
    opened("/2/3/1018"),
    opened("/3/6/999x"),
    children("/", 4),
    children("/2", 7),
    moved("rename", "/0", "/2/3-moved"),
    moved("rename", "/2", "/z"),
    moved("rename", "/3/4", "/1/2/1500x"),
    moved("rename", "/1/1/1", "/3/file"),
    moved("exchange", "/0", "/2"),
    moved("exchange", "/3", "/1/5"),
    moved("exchange", "/1", "/2/3/1018"),
]


def evaluate(lines):
    """Returns the results of each line, and the work that had been done by its end."""
    command = ["stet", "eval", "pathindex.stet", "--cost", "--json"]
    ran = subprocess.run(command, input=SETUP + "\n".join(lines), capture_output=True, text=True)
    answers = json.loads(ran.stdout)["lines"][-len(lines):]
    for answer in answers:
        if answer["outcome"] != "ran" or answer["cases"][0]["ending"] != "finished":
            sys.exit(f"a line didn't finish: {answer}")
    return [(answer["cases"][0]["results"], answer["cases"][0]["work"]) for answer in answers]


def check(tree):
    # A line continues from a copy of the state that it's indented under.
    lines = [f"var index = sites({tree}); index.size"]
    for call, places, margin in CALLS:
        lines += [f"  {call}", f"  keep_only(edit index, {json.dumps(places)}, {margin})", f"    {call}"]

    (_, loaded), *answers = evaluate(lines)
    for at, (call, _, _) in enumerate(CALLS):
        (result, whole), (is_hollow, hollowed), (hollow_result, hollow) = answers[3 * at:3 * at + 3]
        work, hollow_work = whole - loaded, hollow - hollowed
        print(f"{call}: {work} units of work, and {hollow_work} without the other nodes")
        if is_hollow != ["true"]:
            sys.exit("most of the nodes should have been thrown away")
        if result != hollow_result or work != hollow_work:
            sys.exit("that call depends on nodes that it shouldn't touch")


for tree in TREES:
    check(tree)
