// Linked into either program with --wrap, this prints to both streams whenever the program looks for
// a packet. It stands for any message that the program has, or may be given later.
#include <stdio.h>
#include <sys/types.h>

ssize_t __real_recv(int, void *, size_t, int);

ssize_t __wrap_recv(int socket, void *packet, size_t room, int flags) {
  puts("chatter");
  fflush(stdout);
  fputs("chatter\n", stderr);
  return __real_recv(socket, packet, room, flags);
}
