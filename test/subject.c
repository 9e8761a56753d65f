// A program for the tests to run. Each key makes it behave in a way that a real one might.
#include <assert.h>
#include <fcntl.h>
#include <pthread.h>
#include <signal.h>
#include <stdio.h>
#include <stdlib.h>
#include <string.h>
#include <sys/inotify.h>
#include <termios.h>
#include <unistd.h>

static struct termios line_mode;

static void *spin(void *unused) {
  for (;;) {}
  return unused;
}

static void read_a_file(void) {
  char bytes[64];
  int file = open("/dev/zero", O_RDONLY);
  read(file, bytes, sizeof bytes);
  close(file);
}

static void ask_for_cursor(void) {
  char byte;
  printf("\033[6n");
  while (read(0, &byte, 1) == 1 && byte != 'R') {}
  printf("answered");
}

static void poll_busily(void) {
  char byte;
  fcntl(0, F_SETFL, O_NONBLOCK);
  while (read(0, &byte, 1) != 1 || byte != 'v') {
    printf("\rframe");
    for (volatile int i = 0; i < 1000000; i++) {}
  }
  raise(SIGSEGV);
}

static void act(char key) {
  pthread_t thread;
  switch (key) {
    case 'q': exit(0);
    case 'c': printf("canceled\n"); exit(1);
    case 'v': raise(SIGSEGV); break;
    case '!': assert(key != '!'); break;
    case 'p': printf("thread 'main' panicked at %s/ui.rs:4:5:\n", getenv("HOME")); break;
    case 'P': act('p'); tcsetattr(0, TCSANOW, &line_mode); usleep(100000); exit(101);
    case 'l': spin(NULL); break;
    case 't': pthread_create(&thread, NULL, spin, NULL); break;
    case 'd': for (;;) pause();
    case 'i': read(inotify_init(), &key, 1); break;
    case 'f': for (;;) printf("flood flood flood flood flood flood flood flood flood flood\n");
    case 'r': for (;;) { read_a_file(); usleep(10000); }
    case 'n': usleep(100000); break;
    case '.': usleep(10000); break;
    case 'w': usleep(15000); raise(SIGSEGV); break;
    case 'z': raise(SIGSTOP); break;
    case 'x': tcflush(0, TCIFLUSH); break;
    case '?': ask_for_cursor(); break;
    case 'b': poll_busily(); break;
    case 'o': if (fork() == 0) { setsid(); sleep(300); _exit(0); } break;
  }
}

int main(int count, char **arguments) {
  if (count > 1 && strcmp(arguments[1], "slow") == 0) usleep(700000);
  setbuf(stdout, NULL);
  tcgetattr(0, &line_mode);
  struct termios modes = line_mode;
  modes.c_lflag &= ~(ICANON | ECHO);
  tcsetattr(0, TCSAFLUSH, &modes);
  printf("ready\n");
  for (char key; read(0, &key, 1) == 1;) act(key);
}
