// Linked into either program with --wrap, this spoils its reads in the way that BAD_READS says.
//   failing   Every read fails.
//   short     Every read is a byte short.
//   changed   Once it has begun to send, each read but the first for one packet has a changed byte.
#include <errno.h>
#include <stdbool.h>
#include <stdlib.h>
#include <string.h>
#include <sys/socket.h>
#include <unistd.h>

ssize_t __real_pread64(int, void *, size_t, off_t);
ssize_t __real_sendto(int, const void *, size_t, int, const struct sockaddr *, socklen_t);

static bool has_sent;
static int reads_since_sending;

static bool are_reads(const char *way) {
  const char *chosen = getenv("BAD_READS");
  return chosen && !strcmp(chosen, way);
}

ssize_t __wrap_pread64(int file, void *bytes, size_t size, off_t offset) {
  if (are_reads("failing")) {
    errno = EIO;
    return -1;
  }

  ssize_t result = __real_pread64(file, bytes, are_reads("short") ? size - 1 : size, offset);
  if (are_reads("changed") && has_sent && ++reads_since_sending > 1) *(char *)bytes ^= 1;
  return result;
}

ssize_t __wrap_sendto(int socket, const void *packet, size_t size, int flags,
                      const struct sockaddr *address, socklen_t address_size) {
  has_sent = true;
  reads_since_sending = 0;
  return __real_sendto(socket, packet, size, flags, address, address_size);
}
