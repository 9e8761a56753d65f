#!/bin/sh
# The variables that a hunt or a case gives to its copies.
set -eu
. "$(dirname "$0")/common.sh"
export APP_MODE=mine app_empty=mine LINES=5 XDG_CONFIG_HOME=/mine

# Writes a case for the script in the file app: its file, its env if it has one, and its program.
case_with() {
  write_case "$1" "$segfault" shrunk "$(launch "${3:-sh}" "$PWD/app")${2:+$(with env "$2")}" x
}

# Replays case.json with these options, on a script that prints the first argument. Expects the second.
expect_shown() {
  printf 'stty -icanon -echo; echo "%s"; head -c 1 >/dev/null; kill -11 $$\n' "$1" > app
  shown=$2
  shift 2
  printf 'Keys: x\n| %s\nAfter 1 key: SIGSEGV\n' "$shown" |
    expect_output 1 "$PROGRAM" replay "$@" case.json
}

case_with case.json '{"APP_MODE":"a=b c","app_empty":"","_2":"$TERM *"}'
expect_shown '[$APP_MODE] [${app_empty-unset}] [$_2]' '[a=b c] [] [$TERM *]'

case_with case.json '{"TERM":"vt100"}' /old/app/bin/sh
expect_shown '$TERM $ESCDELAY' 'vt100 25' --program sh

# Those that the tool sets or holds back can be given too, and the others stay as they were.
case_with case.json '{"ESCDELAY":"9","COLUMNS":"7","TMUX":"t","XDG_DATA_DIRS":"/d"}'
expect_shown '$TERM $ESCDELAY $COLUMNS $TMUX $XDG_DATA_DIRS $APP_MODE [$LINES$XDG_CONFIG_HOME]' \
  'xterm-256color 9 7 t /d mine []'
case_with case.json '{"HOME":"home"}'
expect_shown '${HOME#"$TMPDIR"} $([ "$TMPDIR" -ef . ] && echo scratch)' '/home scratch'

# A program is looked up in its case's PATH.
mkdir bin
ln -s "$(command -v sh)" bin/other-sh
case_with case.json "{\"PATH\":\"$PWD/bin:$PATH\"}" other-sh
expect_shown found found

mkdir new
echo moved > new/banner.txt
case_with case.json '{"BANNER":"/old/app/banner.txt","OTHER":"/old/apple","FLAG":"-I/old/app"}'
expect_shown '$(cat "$BANNER") $OTHER $FLAG' 'moved /old/apple -I/old/app' --move /old/app=new

# This is the longest variable that Linux passes on.
long=$(printf '%0131066d' 0)
case_with case.json "{\"LONG\":\"$long\"}"
expect_shown '${#LONG}' 131066
case_with case.json "{\"LONG\":\"${long}0\"}"
expect_output 2 "$PROGRAM" replay case.json < /dev/null
expect_error LONG

# A move can make one too long.
case_with case.json "{\"LONG\":\"/o/${long#000}\"}"
expect_output 2 "$PROGRAM" replay --move /o=new case.json < /dev/null
expect_error LONG

# Cases that run at the same time each get their own, and one that's refused stops no other.
cat > app <<'END'
stty -icanon -echo; echo ready; head -c 1 >/dev/null; [ "$APP_MODE" = bad ] && kill -11 $$
cat >/dev/null
END
case_with crashes/g/1.json '{"APP_MODE":"bad"}'
case_with crashes/g/2.json ''
case_with crashes/g/3.json '{"APP-MODE":"bad"}'
case_with crashes/g/4.json '{}'
expect_output 1 "$PROGRAM" check --jobs 12 <<'END'
fails crashes/g/1.json: SIGSEGV
fixed crashes/g/2.json
error crashes/g/3.json
fixed crashes/g/4.json
4 cases: 1 error, 1 fails, 2 fixed
END
expect_error APP-MODE

# A check gives them to another program too, and moves them.
sed -i 's/"$APP_MODE" = bad/-f "$BANNER"/' app
case_with case.json '{"BANNER":"/old/app/banner.txt"}' /old/app/bin/sh
expect_exit 1 "$PROGRAM" check --program sh --move /old/app=new case.json
expect_line 'fails case.json: SIGSEGV'

# The last one for a name counts.
expect_output 0 "$PROGRAM" hunt --seed 1 --runs 1 --env APP_MODE=first --env TERM=vt100 \
  --env APP_MODE=b=c sh -c \
  'stty -icanon -echo; [ "$APP_MODE $TERM" = "b=c vt100" ] || exit 0; echo ready; cat >/dev/null' <<'END'
Seed 1

1 run saw 25 layout shapes, and 0 failed.
END

# A hunt's case keeps just its variables, byte for byte, and fails in a shell that has others.
cat > app <<'END'
stty -icanon -echo; echo ready; head -c 1 >/dev/null
[ "$APP_MODE [$app_empty] $RAW" = "$(printf 'bad [] "\377\n.')" ] && kill -11 $$
cat >/dev/null
END
hunt() { "$PROGRAM" hunt --seed 1 --runs 4 --max-keys 4 "$@"; }
expect_exit 1 hunt -o found --env APP_MODE=first --env app_empty= --env APP_MODE=bad \
  --env "RAW=$(printf '"\377\n.')" sh "$PWD/app"
grep -qF '"env":{"APP_MODE":"bad","app_empty":"","RAW":"' found/*/*.json &&
  ! grep -q -e mine -e HOME -e TERM found/*/*.json || fail "other variables in: $(cat found/*/*.json)"
expect_exit 1 "$PROGRAM" check found
expect_line '1 case: 1 fails'

# With no --env, a case has no env.
expect_exit 1 hunt -o plain sh -c 'kill -11 $$'
if grep -q '"env"' plain/*/*.json; then fail "an env in: $(cat plain/*/*.json)"; fi

# A home in the scratch folder is fresh for each copy.
mkdir -p files/home
expect_exit 0 hunt --files files --env HOME=home sh -c \
  'mkdir "$HOME/once" || kill -11 $$; stty -icanon -echo; echo ready; cat >/dev/null'

# So is each of these folders, even if the program goes elsewhere. None of them can lie outside.
mkdir elsewhere
for name in HOME TMPDIR XDG_CONFIG_HOME XDG_DATA_HOME XDG_STATE_HOME XDG_CACHE_HOME; do
  expect_exit 0 hunt --env $name=. sh -c \
    "cd $PWD/elsewhere; mkdir \$$name/lock || kill -11 \$\$; stty -icanon; cat"
  [ -z "$(ls elsewhere)" ] || fail "a lock was left through $name"
  expect_output 2 "$PROGRAM" hunt --runs 1 --env $name=/old/settings cat < /dev/null
  expect_error $name
  case_with case.json "{\"$name\":\"/old/settings\"}"
  expect_output 2 "$PROGRAM" replay case.json < /dev/null
  expect_error $name
done

# They have the copy's files, and the case keeps them as they were given.
echo one > files/name.txt
echo two > files/home/mode.txt
cat > app <<'END'
stty -icanon -echo; cd /
echo "$(cat "$HOME/name.txt") $(cat "$XDG_CONFIG_HOME/mode.txt") [$XDG_DATA_HOME] $APP_DIR"
head -c 1 >/dev/null; kill -11 $$
END
expect_exit 1 hunt -o homes --files files --env HOME=. --env XDG_CONFIG_HOME=home \
  --env XDG_DATA_HOME= --env APP_DIR=home sh "$PWD/app"
grep -qF '"env":{"HOME":".","XDG_CONFIG_HOME":"home","XDG_DATA_HOME":"","APP_DIR":"home"}' \
  homes/*/*.json || fail "other values in: $(cat homes/*/*.json)"
expect_exit 1 "$PROGRAM" replay homes/*/*.json
expect_line '| one two [] home'
expect_tidy
