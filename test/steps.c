// A program for the tests to run. It takes the steps that its arguments name, and first leaves line
// mode, unless they begin with line-mode.
#include <fcntl.h>
#include <poll.h>
#include <pthread.h>
#include <signal.h>
#include <stdio.h>
#include <stdlib.h>
#include <string.h>
#include <sys/ptrace.h>
#include <sys/socket.h>
#include <sys/wait.h>
#include <termios.h>
#include <time.h>
#include <unistd.h>

enum { moment_ms = 200 };

static struct termios line_mode, key_mode;

static void nap(int ms) { usleep(ms * 1000); }

static long now_ms(void) {
  struct timespec now;
  clock_gettime(CLOCK_MONOTONIC, &now);
  return now.tv_sec * 1000 + now.tv_nsec / 1000000;
}

static void *read_byte(void *descriptor) {
  char byte;
  read((long)descriptor, &byte, 1);
  return NULL;
}

static void start_reader(long descriptor) {
  pthread_t thread;
  pthread_create(&thread, NULL, read_byte, (void *)descriptor);
}

static void read_file(const char *path) {
  char bytes[64];
  int file = open(path, O_RDONLY);
  read(file, bytes, sizeof bytes);
  close(file);
}

// This looks from outside like a read of the terminal. It gives up after four seconds.
static void wait_for_reply(int connection) {
  struct timeval limit = {4, 0};
  setsockopt(connection, SOL_SOCKET, SO_RCVTIMEO, &limit, sizeof limit);
  read_byte((void *)(long)connection);
}

// Each frame reads what has come, and asks where the cursor is. So an answer is always waiting.
static void ask_each_frame(void) {
  struct pollfd input = {0, POLLIN};
  for (;; nap(16)) {
    if (poll(&input, 1, 0) > 0) read_file("/dev/tty");
    printf("\033[6n");
  }
}

// Leaves a child stopped, as a debugger does at a breakpoint, or a shell does with a job.
static void stop_child(int is_traced) {
  if (fork() != 0) return;
  if (is_traced) ptrace(PTRACE_TRACEME, 0, 0, 0);
  else setpgid(0, 0);
  raise(SIGSTOP);
  _exit(0);
}

// Sends this signal to itself or to its group, and waits until it's continued.
static void suspend(int target, int stop) {
  sigset_t woken;
  sigemptyset(&woken);
  sigaddset(&woken, SIGCONT);
  sigprocmask(SIG_BLOCK, &woken, NULL);
  kill(target, stop);
  sigwait(&woken, &stop);
}

// This is how a full-screen program takes the terminal's own SIGTSTP.
static void on_suspend(int stop) {
  signal(stop, SIG_DFL);
  sigrelse(stop);
  suspend(getpid(), stop);
  signal(stop, on_suspend);
}

// Goes on in a child, as a program does that's run by a script.
static void wrap(void) {
  int status;
  if (fork() == 0) return;
  wait(&status);
  exit(WIFSIGNALED(status) ? 128 + WTERMSIG(status) : WEXITSTATUS(status));
}

// Runs a child that takes the terminal, as a shell does, and doesn't give it back.
static void lose_terminal(void) {
  if (fork() != 0) { wait(NULL); return; }
  signal(SIGTTOU, SIG_IGN);
  setpgid(0, 0);
  tcsetpgrp(0, getpid());
  _exit(0);
}

#define STEP(name) else if (strcmp(step, name) == 0)

static void take(const char *step) {
  struct pollfd input = {0, POLLIN};
  int pair[2];
  if (atoi(step) > 0) nap(atoi(step));
  STEP("line-mode") tcsetattr(0, TCSANOW, &line_mode);
  STEP("key-mode") tcsetattr(0, TCSANOW, &key_mode);
  STEP("key") read_byte(0);
  STEP("tty-key") read_file("/dev/tty");
  STEP("file") read_file("/dev/zero");
  STEP("ask") printf("\033[6n");
  STEP("ask-each-frame") ask_each_frame();
  STEP("query") { take("ask"); read_file("/dev/tty"); }
  STEP("poll") poll(&input, 1, -1);
  STEP("flush") tcflush(0, TCIFLUSH);
  STEP("key-thread") start_reader(0);
  STEP("socket-thread") { socketpair(AF_UNIX, SOCK_STREAM, 0, pair); start_reader(pair[0]); }
  STEP("connect") { socketpair(AF_UNIX, SOCK_STREAM, 0, pair); wait_for_reply(pair[0]); }
  STEP("traced-child") stop_child(1);
  STEP("stopped-job") stop_child(0);
  STEP("no-signals") { key_mode.c_lflag &= ~ISIG; take("key-mode"); }
  STEP("suspend") suspend(getpid(), SIGTSTP);
  STEP("suspend-group") suspend(0, SIGTSTP);
  STEP("stop") suspend(getpid(), SIGSTOP);
  STEP("catch-suspend") signal(SIGTSTP, on_suspend);
  STEP("abort-on-suspend") signal(SIGTSTP, (void (*)(int))abort);
  STEP("abort-on-continue") signal(SIGCONT, (void (*)(int))abort);
  STEP("lose-terminal") lose_terminal();
  STEP("wrapped") wrap();
  STEP("heading") printf("Traceback (most recent call last):\n");
  STEP("place") printf("  File \"app.py\", line 7, in main\nValueError: bad\n");
  STEP("report") { take("heading"); take("place"); }
  STEP("other-report") printf("thread 'main' panicked at ui.rs:4:5:\n");
  STEP("log") printf("closing\n");
  STEP("quit") exit(0);
  STEP("cancel") exit(1);
  STEP("abort") abort();

  // Each of these takes a moment, and reads no key.
  STEP("sleep") nap(moment_ms);
  STEP("spin") for (long end = now_ms() + moment_ms; now_ms() < end;) {}
  STEP("load") for (int i = 0; i < 10; i++) { read_file("/dev/zero"); nap(moment_ms / 10); }
  STEP("discard") { take("load"); take("flush"); take("load"); }
  STEP("join") { take("socket-thread"); nap(moment_ms); }
  STEP("draw") for (int i = 0; i < 10; i++) { printf("\r%0250000d", i); nap(moment_ms / 10); }
  else { printf("no step is named %s\n", step); exit(2); }
}

int main(int count, char **arguments) {
  setbuf(stdout, NULL);
  tcgetattr(0, &line_mode);
  key_mode = line_mode;
  key_mode.c_lflag &= ~(ICANON | ECHO);
  if (count < 2 || strcmp(arguments[1], "line-mode") != 0) take("key-mode");
  printf("ready\n");
  for (int at = 1; at < count; at++) take(arguments[at]);
}
