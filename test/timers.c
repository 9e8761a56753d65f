// A program for the tests to run, which crashes a moment after a key and reads on meanwhile. With
// the argument search, that's 200 ms after the last letter that follows a slash. With save, it's
// 150 ms after the first s.
#include <ctype.h>
#include <signal.h>
#include <stdio.h>
#include <string.h>
#include <termios.h>
#include <unistd.h>

static void crash(int unused) { raise(SIGSEGV); }

int main(int count, char **arguments) {
  struct termios modes;
  tcgetattr(0, &modes);
  modes.c_lflag &= ~(ICANON | ECHO | ISIG);
  tcsetattr(0, TCSANOW, &modes);
  signal(SIGALRM, crash);
  puts("ready");

  int is_search = strcmp(arguments[1], "search") == 0, has_begun = 0;
  char key[4096];
  for (int size; (size = read(0, key, sizeof key)) > 0;) {
    if (size > 1) continue;
    if (is_search && has_begun && isalpha(key[0])) ualarm(200000, 0);
    if (!is_search && !has_begun && key[0] == 's') ualarm(150000, 0);
    if (key[0] == (is_search ? '/' : 's')) has_begun = 1;
  }
}
