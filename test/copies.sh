#!/bin/sh
# What a real copy is given: its keys' bytes, its variables and its folder.
set -eu
. "$(dirname "$0")/common.sh"
app=$(launch sh "$PWD/app")

# Keys arrive whole, once and in order, even around a paste that the terminal has no room for.
long=$(seq -s, 20000)
printf 'x\033OA\033[200~%s\033[201~\033[15~\033\027\r' "$long" > expected
cat > app <<END
stty raw -echo; printf '\033[?1h\033[?2004h'
head -c $(wc -c < expected) > "$PWD/received"
END
replay 0 "$app" x up "+$long" f5 escape ^w enter
expect_line 'After 7 keys: quit normally'
cmp expected received || fail 'the keys arrived as other bytes'

# So they do if it seems to be asking for more in the middle of the paste. Here cat waits on another
# terminal, while dd is still reading.
cat > app <<END
stty raw -echo; printf '\033[?1h\033[?2004h'
cat /dev/ptmx &
dd bs=1 count=$(wc -c < expected) of="$PWD/received" 2>/dev/null
END
for _ in 1 2 3 4 5; do
  replay 0 "$app" x up "+$long" f5 escape ^w enter
  cmp expected received || fail 'a paste was mixed up as it was being read'
done

# Its terminal has the case's size, and its keys follow the modes that it has set.
cat > app <<'END'
stty -icanon -echo -iexten; printf '\033[?1h\033[?2004h'; stty size
head -c 20 | od -An -tx1 | tr -d ' \n'; echo; kill -11 $$
END
write_case case.json "$segfault" shrunk "$app$(with columns 50; with rows 7)" up alt-f ^w +hi
expect_output 1 "$PROGRAM" replay case.json <<'END'
Keys: Up Alt+f Ctrl+w Paste("hi")
| 7 50
| 1b4f411b66171b5b3230307e68691b5b3230317e
After 4 keys: SIGSEGV
END

# It gets the user's variables, except those that would lead it out of its folder or its terminal.
cat > app <<'END'
[ "$HOME" -ef . ] && [ "$TMPDIR" -ef . ] &&
  echo "$TERM $ESCDELAY $MINE [$XDG_CONFIG_HOME$TMUX_PANE$LINES$COLUMNS] core $(ulimit -Hc)"
END
(export MINE=kept XDG_CONFIG_HOME=/real TMUX_PANE=1 LINES=5 COLUMNS=5 && replay 0 "$app")
expect_line '| xterm-256color 25 kept [] core 0'

# From the start it leads the foreground group, and it has no file open but its terminal.
cat > app <<'END'
read -r _ _ _ _ group _ _ foreground _ < /proc/$$/stat
[ "$group $foreground" = "$$ $$" ] && [ ! -e /proc/$$/fd/3 ] && echo in front
END
replay 0 "$app"
expect_line '| in front'

# Its folder's name isn't a part of its failure, however the way to that folder is spelled.
ln -s scratch link
for TMPDIR in "$PWD/scratch" "$PWD/scratch/" "$PWD/link" scratch; do
  for folder in '$HOME' '$(pwd -P)'; do
    echo "echo \"thread 'main' panicked at $folder/ui.rs:4:5:\"; exit 101" > app
    replay 1 "$app"
    expect_line 'After 0 keys: exit-101 (panic at ./ui.rs:4:5)'
  done
done

expect_tidy
