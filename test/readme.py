#!/usr/bin/env python3
"""Runs every example in README.md as a caller would, natively and as JavaScript.

Each has to print what's shown after it. Those for records are then run on large inputs.
"""
import re
import subprocess
import tempfile
from pathlib import Path

PACKAGE = Path.cwd()

# Each even commit is a merge, so the routes through the history double with each. Then comes a
# chain that's deeper than a JavaScript stack.
COMMITS = """
fn report(size: Int, has_merges: Bool) {
  var all: List<Frozen<Commit>> = [Frozen.of(Commit { id: 0, title: "", parents: [] })]
  for id in 1..size {
    var parents: List<Frozen<Commit>> = [all[id - 1]]
    if has_merges and id % 2 == 0 { parents.push(all[id - 2]) }
    all.push(Frozen.of(Commit { id, title: "", parents }))
  }

  var commits = Map<Int, Frozen<Commit>>()
  lines = history(all[size - 1], edit commits).lines
  homes = lines.count(line => line.kind is :home)
  repeats = lines.count(line => line.kind is :repeat(_))
  Console.print("{lines.size} {homes} {repeats}")
}

fn main() {
  report(63, has_merges: true)
  report(3_000, has_merges: false)
  report(100_000, has_merges: true)
}
"""

# App needs 10,000 packages, and so is on 10,000 lines. Only a native build can limit its memory.
PACKAGES = """
fn report() -> Text {
  names = List.filled_by(10_000, at => "package {at}")
  var packages = names.map(name => Package { name, needs: ["libc"] })
  packages.push(Package { name: "app", needs: names })
  packages.push(Package { name: "libc", needs: [] })
  outline = users_of("libc", "app", packages) else return "none"
  home = outline.home_of("app") else return "no home"
  parent = outline.lines[home].parent else return "no parent"
  repeats = outline.lines.count(line => line.node == "app" and line.kind == :repeat(home))
  "{outline.lines.size} {outline.lines[parent].node} {repeats}"
}

fn main() {
  Console.print(tasks.isolated(limits: tasks.Limits { memory: 50_000_000 }, f: () => report()))
}
"""


def run(folder, *command, seconds=300):
    done = subprocess.run(command, cwd=folder, capture_output=True, text=True, timeout=seconds)
    assert done.returncode == 0, f"{command} failed:\n{done.stdout}{done.stderr}"
    return done.stdout


def verify(app, program, expected, on_the_web=True):
    (app / "src/main.stet").write_text(program)
    run(app, "stet", "build", "src/main.stet", "-o", "native")
    commands = [["./native"]]
    if on_the_web:
        run(app, "stet", "build", "src/main.stet", "--js", "web")
        commands.append(["node", "web/main.js"])

    for command in commands:
        printed = run(app, *command, seconds=30)
        assert printed.rstrip("\n") == expected.rstrip("\n"), f"{command} printed:\n{printed}"


def without_main(programs, definition):
    found = [program for program, _ in programs if definition in program]
    assert found, f"README.md has no program with `{definition}`"
    return found[0].split("fn main()")[0]


readme = (PACKAGE / "README.md").read_text()
programs = re.findall(r"```stet\n(.*?)```\n```text\n(.*?)```", readme, re.DOTALL)
assert len(programs) == readme.count("```stet"), "an example doesn't show what it prints"

with tempfile.TemporaryDirectory() as folder:
    app = Path(folder) / "app"
    run(folder, "stet", "new", "app", "tool", "empty")
    run(app, "stet", "add", PACKAGE, "local/outlines")
    for program, shown in programs:
        verify(app, program, shown)

    commits = without_main(programs, "data Commit") + COMMITS
    verify(app, commits, "94 63 31\n3000 3000 0\n149999 100000 49999")
    packages = "import tasks\n" + without_main(programs, "data Package") + PACKAGES
    verify(app, packages, "20001 package 0 9999", on_the_web=False)
