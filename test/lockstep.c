// Linked into both programs with --wrap, this makes a lesson in which no block is lost, however busy
// the machine is. After each block, the teacher waits until the laptop has received it, as told by
// the pipe in LOCKSTEP. It's interrupted once it has sent as many as STOP_AFTER says, if that's set.
#include <fcntl.h>
#include <poll.h>
#include <signal.h>
#include <stdbool.h>
#include <stdlib.h>
#include <string.h>
#include <sys/socket.h>
#include <unistd.h>

ssize_t __real_recv(int, void *, size_t, int);
ssize_t __real_sendto(int, const void *, size_t, int, const struct sockaddr *, socklen_t);

static int blocks_sent;

static bool is_block(const void *packet, ssize_t size) { return size > 4 && !memcmp(packet, "CC1B", 4); }

static int shared_pipe(void) {
  static int file = -1;
  if (file < 0 && (file = open(getenv("LOCKSTEP"), O_RDWR)) < 0) abort();
  return file;
}

// The teacher hears its own blocks too, which don't count.
ssize_t __wrap_recv(int socket, void *packet, size_t room, int flags) {
  ssize_t size = __real_recv(socket, packet, room, flags);
  if (blocks_sent == 0 && is_block(packet, size) && write(shared_pipe(), "", 1) != 1) abort();
  return size;
}

ssize_t __wrap_sendto(int socket, const void *packet, size_t size, int flags,
                      const struct sockaddr *address, socklen_t address_size) {
  ssize_t sent = __real_sendto(socket, packet, size, flags, address, address_size);
  if (!is_block(packet, sent)) return sent;

  char byte;
  struct pollfd watched = {.fd = shared_pipe(), .events = POLLIN};
  if (poll(&watched, 1, 30000) != 1 || read(watched.fd, &byte, 1) != 1) abort();

  blocks_sent++;
  const char *limit = getenv("STOP_AFTER");
  if (limit && blocks_sent == atoi(limit)) raise(SIGINT);
  return sent;
}
