// Linked into the laptop program with --wrap, this adds a line to steps.out for each call that
// decides what a power cut would leave. A sync of the path in FAILING_SYNC fails.
#include <errno.h>
#include <limits.h>
#include <stdio.h>
#include <stdlib.h>
#include <string.h>
#include <sys/socket.h>
#include <unistd.h>

ssize_t __real_pwrite64(int, const void *, size_t, off_t);
int __real_fsync(int);
int __real_rename(const char *, const char *);
ssize_t __real_sendto(int, const void *, size_t, int, const struct sockaddr *, socklen_t);

static void note(const char *step, const char *path) {
  FILE *steps = fopen("steps.out", "a");
  if (!steps || fprintf(steps, "%s%s\n", step, path) < 0 || fclose(steps)) abort();
}

ssize_t __wrap_pwrite64(int file, const void *bytes, size_t size, off_t offset) {
  note("write", "");
  return __real_pwrite64(file, bytes, size, offset);
}

int __wrap_fsync(int file) {
  char link[64], path[PATH_MAX] = {0};
  snprintf(link, sizeof link, "/proc/self/fd/%d", file);
  if (readlink(link, path, sizeof path - 1) < 0) abort();
  note("sync ", path);

  const char *failing = getenv("FAILING_SYNC");
  if (!failing || strcmp(failing, path)) return __real_fsync(file);
  errno = EIO;
  return -1;
}

int __wrap_rename(const char *from, const char *to) {
  note("rename to ", to);
  return __real_rename(from, to);
}

// A laptop sends only reports, and wire.stet says where they count the missing blocks.
ssize_t __wrap_sendto(int socket, const void *packet, size_t size, int flags,
                      const struct sockaddr *address, socklen_t address_size) {
  if (!memcmp((const char *)packet + 22, "\0\0\0\0", 4)) note("confirm", "");
  return __real_sendto(socket, packet, size, flags, address, address_size);
}
