// Linked into the laptop program with --wrap, this makes its draft take eleven seconds to sync.
#include <sys/stat.h>
#include <unistd.h>

int __real_fsync(int);

int __wrap_fsync(int file) {
  struct stat status;
  if (!fstat(file, &status) && S_ISREG(status.st_mode)) sleep(11);
  return __real_fsync(file);
}
