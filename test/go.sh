#!/bin/sh
# Ends a real Go program in each way that its runtime reports.
set -eu
. "$(dirname "$0")/common.sh"

if ! go version > /dev/null 2>&1; then
  echo 'this needs Go' > "$SKIP_FILE"
  exit 0
fi

here=$(pwd -P)
cat > app.go <<'END'
package main
// #include <signal.h>
// void fault(void) { *(volatile int *)0 = 1; }
import "C"
import ("fmt"; "os"; "strconv"; "strings"; "time")
func main() {
  fmt.Print("> "); for _, cleanup := range strings.Fields(os.Getenv("CLEANUPS")) { defer clean(cleanup) }
  fmt.Scanln()
  switch how := os.Args[1]; how {
  case "panic": panic(how)
  case "index": _ = os.Args[9]
  case "fault": C.fault()
  default: signal, _ := strconv.Atoi(how); C.raise(C.int(signal))
  case "library": strings.Repeat(how, -1)
  }
  time.Sleep(time.Second)
  os.Exit(2)
}
func clean(how string) {
  switch how {
  case "again": panic(recover())
  case "wrap": panic(fmt.Errorf("ui: %v", recover()))
  case "fail": strings.Repeat(how, -1)
  }
}
END
GOCACHE="$here/cache" go build -o app app.go

# Whatever it does as it unwinds, as to restore its terminal, a panic goes by where it began.
for cleanups in '' nothing again wrap fail 'again wrap again'; do
  (
    export CLEANUPS="$cleanups"
    expect_after_enters "$here/app" panic "exit-2 (panic at $here/app.go:10)"
    expect_after_enters "$here/app" index "exit-2 (panic at $here/app.go:11)"
    expect_after_enters "$here/app" library "exit-2 (panic at .*/strings.go:[0-9]* from $here/app.go:14)"
  )
done
expect_after_enters "$here/app" fault "exit-2 (panic at $here/app.go:12)"

# A signal that's a crash in any other program is one here, and a request to stop isn't.
for signal in 4 5 6 7 8 11 31; do
  expect_after_enters "$here/app" $signal "exit-2 (panic at $here/app.go:13)"
done
for signal in 0 1 2 3 15; do expect_after_enters "$here/app" $signal 'quit normally'; done
expect_tidy
