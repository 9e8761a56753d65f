// A small to-do list with three bugs in it, to try crashkeys on.
#include <assert.h>
#include <stdio.h>
#include <stdlib.h>
#include <string.h>
#include <termios.h>
#include <unistd.h>

enum { UP = 256, DOWN, OTHER, MAX_ITEMS = 8, MAX_NAME = 40 };

static char *items[MAX_ITEMS];
static int item_count, selected;
static struct termios original_modes;

static void restore_terminal(void) { tcsetattr(0, TCSANOW, &original_modes); }

static int read_key(void) {
  unsigned char bytes[64];
  fflush(stdout);
  ssize_t size = read(0, bytes, sizeof bytes);
  if (size <= 0) exit(0);
  if (size == 1) return bytes[0];
  if (size == 3 && bytes[0] == 033 && bytes[2] == 'A') return UP;
  if (size == 3 && bytes[0] == 033 && bytes[2] == 'B') return DOWN;
  return OTHER;
}

static void draw_list(void) {
  printf("\033[H\033[2JTo do    a: add  d: delete  Enter: open  Tab: settings  q: quit\n\n");
  for (int i = 0; i < item_count; i++) {
    printf(i == selected ? "\033[7m  %s\033[0m\n" : "  %s\n", items[i]);
  }
}

static void add_item(void) {
  char name[MAX_NAME] = "";
  for (size_t size = 0;;) {
    draw_list();
    printf("\nNew item: %s", name);
    int key = read_key();
    if (key == 033) return;
    if (key == '\n') break;
    if (key < ' ' || key > '~') continue;
    assert(size + 1 < MAX_NAME);  // Bug: nothing stops a long name.
    name[size++] = key;
  }
  if (item_count < MAX_ITEMS) items[item_count++] = strdup(name);
}

// Bug: deleting the last item leaves the selection past the end.
static void delete_item(void) {
  if (selected >= item_count) return;
  free(items[selected]);
  item_count--;
  memmove(items + selected, items + selected + 1, (item_count - selected) * sizeof *items);
  items[item_count] = NULL;
}

static void open_item(void) {
  if (item_count == 0) return;
  printf("\033[H\033[2J%zu letters\n\nPress any key.", strlen(items[selected]));
  read_key();
}

static void settings(void) {
  const char *choices[] = {"Back", "Colors", "Sync now"};
  for (int row = 0;;) {
    printf("\033[H\033[2JSettings\n\n");
    for (int i = 0; i < 3; i++) printf(i == row ? "    \033[7m%s\033[0m\n" : "    %s\n", choices[i]);
    int key = read_key();
    if (key == DOWN && row < 2) row++;
    if (key == UP && row > 0) row--;
    if (key == 033 || (key == '\n' && row == 0)) return;
    while (key == '\n' && row == 2) pause();  // Bug: the reply never comes.
  }
}

int main(void) {
  tcgetattr(0, &original_modes);
  atexit(restore_terminal);
  struct termios modes = original_modes;
  modes.c_lflag &= ~(ICANON | ECHO);
  tcsetattr(0, TCSAFLUSH, &modes);

  items[item_count++] = strdup("Water the plants");
  items[item_count++] = strdup("Mend the fence");
  items[item_count++] = strdup("Call the vet");
  for (;;) {
    draw_list();
    switch (read_key()) {
      case UP: if (selected > 0) selected--; break;
      case DOWN: if (selected < item_count - 1) selected++; break;
      case 'a': add_item(); break;
      case 'd': delete_item(); break;
      case '\n': open_item(); break;
      case '\t': settings(); break;
      case 'q': return 0;
    }
  }
}
