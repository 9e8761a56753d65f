#!/bin/sh
# Crashes real Python, Node and C programs, so that the reports are the ones they really print.
set -eu
. "$(dirname "$0")/common.sh"

if ! python3 -c 'from asyncio import TaskGroup' 2> /dev/null ||
  ! node -e 'process.exit(+(parseInt(process.versions.node) < 18))' 2> /dev/null; then
  echo 'this needs Python 3.11 and Node 18, or later ones' > "$SKIP_FILE"
  exit 0
fi

# A version manager's wrapper may not work in a copy's empty home.
python=$(python3 -c 'import sys; print(sys.executable)')
node=$(node -p process.execPath)
here=$(pwd -P)

# Each of these runs its code once it has read a line.
in_python() {
  cat > app.py <<END
import asyncio, sys
async def pick(): raise ValueError("two\nlines")
async def group(work):
    async with asyncio.TaskGroup() as tasks: tasks.create_task(work)
input("> ")
$1
END
  expect_after_enters "$python" "$here/app.py" "$2"
}

in_node() {
  printf 'fs = require("fs"); fs.readSync(0, Buffer.alloc(9)); fs.writeSync(1, "> x")\n%s\n' "$1" > app.cjs
  expect_after_enters "$node" "$here/app.cjs" "$2"
}

in_python '[][1]' "exit-1 (IndexError at $here/app.py:6)"
in_python 'import random; random.choice([])' "exit-1 (IndexError at .* from $here/app.py:6)"
in_python 'asyncio.run(group(pick()))' "exit-1 (ValueError at $here/app.py:2)"
in_python 'asyncio.run(group(group(pick())))' "exit-1 (ValueError at $here/app.py:2)"
in_python 'raise ExceptionGroup("all", [KeyError(1)])' "exit-1 (KeyError at $here/app.py:6)"
in_python 'try: int("x")
except* ValueError: raise' "exit-1 (ValueError at $here/app.py:6)"
in_python 'try: [][1]
except Exception as error: raise error' "exit-1 (IndexError at $here/app.py:6)"
in_python 'raise BaseExceptionGroup("all", [KeyboardInterrupt()])' 'quit normally'
in_python 'print("\033", end="", flush=True); [][1]' "exit-1 (IndexError at $here/app.py:6)"
in_python 'sys.exit("nothing was chosen")' 'quit normally'

# A main file that doesn't compile has no traceback, and may have no caret.
for mistake in 'rows =' 'rows = (' 'rows = "' 'return'; do
  in_python "$mistake" "exit-1 (SyntaxError at $here/app.py:6)"
done
in_python '  rows = 1' "exit-1 (IndentationError at $here/app.py:6)"
in_python "$(printf 'if 1:\n\ta = 1\n        b = 2')" "exit-1 (TabError at $here/app.py:8)"
in_python 'sys.exit("SyntaxError: in your query")' 'quit normally'

# An exception that Python only mentions on its way out changes no verdict.
for ignored in 'import atexit; atexit.register(lambda: 1 / 0)' \
  'kept = type("Kept", (), {"__del__": lambda _: 1 / 0})()' \
  'loop = asyncio.new_event_loop(); kept = loop.create_task(pick()); loop.run_until_complete(asyncio.wait([kept]))'; do
  in_python "$ignored; sys.exit(1)" 'quit normally'
  in_python "$ignored; [][1]" "exit-1 (IndexError at $here/app.py:6)"
  in_python "$ignored; raise ExceptionGroup('all', [KeyError(1)])" "exit-1 (KeyError at $here/app.py:6)"
done

# A thread that fails as the program goes down isn't what brought it down.
late='import threading as t; t.Thread(target=lambda: t.main_thread().join() or 1 / 0).start()'
in_python "$late
[][1]" "exit-1 (IndexError at $here/app.py:7)"

for value in "'bad'" null '{ code: 7 }'; do
  in_node "throw $value" "exit-1 (uncaught error at $here/app.cjs:2)"
done
in_node 'fs.readFile("missing", error => { throw error })' "exit-1 (uncaught error at $here/app.cjs:2)"
in_node 'null.x' "exit-1 (uncaught error at .*$here/app.cjs:2:6))"
in_node 'process.on("uncaughtException", error => { throw error })
null.x' "exit-7 (uncaught error at .*$here/app.cjs:3:6))"
in_node 'fs.readFileSync("missing")' "exit-1 (uncaught error at .* from .*$here/app.cjs:2:4))"
in_node 'console.log("\nNode.js " + process.version); process.exit(1)' 'quit normally'

# A program that --files copies is in another folder on each run, which is no part of its place.
mkdir start
echo 'input(); [][1]' > start/error.py
printf 'import fs from "fs"; fs.readSync(0, Buffer.alloc(9))\nnull.x\n' > start/error.mjs
printf 'require("fs").readSync(0, Buffer.alloc(9))\nnull.x\n' > start/error.cjs
printf 'require("fs").readSync(0, Buffer.alloc(9))\nthrow 7\n' > start/value.cjs
for folder in plain 'é 100% #1'; do
  mkdir "$folder"
  (
    files="$here/start" TMPDIR="$here/$folder"
    expect_after_enters "$python" error.py 'exit-1 (IndexError at \./error.py:1)'
    expect_after_enters "$node" error.cjs 'exit-1 (uncaught error at Object.<anonymous> (\./error.cjs:2:6))'
    expect_after_enters "$node" error.mjs 'exit-1 (uncaught error at file://\./error.mjs:2:6)'
    expect_after_enters "$node" value.cjs 'exit-1 (uncaught error at /*\./value.cjs:2)'
  )
done

echo 'int getchar(void); int main(void) { return getchar() + 2147483647; }' > app.c
cc -fsanitize=undefined -fno-sanitize-recover -o app app.c
expect_after_enters "$here/app" '' 'exit-1 (.*undefined.behavior.* app.c:1:[0-9]*.*)'
echo 'long write(int, char *, long); int main(void) { return (int)write(1, "> abc", 5) + 2147483647; }' > app.c
cc -fsanitize=undefined -fno-sanitize-recover -o app app.c
expect_after_enters "$here/app" '' 'exit-1 (.*undefined.behavior.* app.c:1:[0-9]*.*)'
expect_tidy
