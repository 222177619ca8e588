// Runs the laptop program on a made-up clock, network and disk, which are linked in with --wrap and
// drawn from a seed. It may say that its teacher has gone only after it has listened for ten seconds
// and heard nothing from it, and with the whole file, it then has to stop.
//   patience SEED ADDRESS PORT
#define main laptop_main
#include "../hosts/c/laptop.c"
#undef main

#include <string.h>

// The stand-ins have no use for most of their arguments.
#pragma GCC diagnostic ignored "-Wunused-parameter"

#define EXPECT(condition) \
  ((condition) ? (void)0 : (printf("FAILED at line %d: %s\n", __LINE__, #condition), exit(1)))

// The teacher's own packets come first.
enum { OWN_POLL, FIRST_BLOCK, LAST_BLOCK, OTHER_POLL, OTHER_BLOCK, JUNK, KINDS };

static classcast_U8List packets[KINDS];
static classcast_Duration clock_time, listened, until_packet;
static int kind = OWN_POLL, packets_left;
static bool has_joined, is_teacher_away, is_thrown_away;
static off_t complaints_size;

static int64_t below(int64_t limit) { return lrand48() % limit; }

static void draw_packet(void) {
  if (below(20) == 0) is_teacher_away = !is_teacher_away;
  kind = is_teacher_away ? OTHER_POLL + below(KINDS - OTHER_POLL) : below(KINDS);
  until_packet = below(below(30) == 0 ? 13 * SECOND : SECOND);

  // At the end, it's given all that it needs, and then there's only silence.
  if (--packets_left <= LAST_BLOCK) kind = packets_left;
  if (packets_left < 0) until_packet = INT64_MAX;
}

// The notice of another lesson, and the warning before it stops, are its only complaints here.
static void check_complaints(void) {
  off_t size = lseek(STDERR_FILENO, 0, SEEK_CUR);
  if (size > complaints_size) EXPECT(listened >= 10 * SECOND);
  complaints_size = size;
}

int __wrap_clock_gettime(clockid_t clock, struct timespec *time) {
  *time = (struct timespec){clock_time / SECOND, clock_time % SECOND * 1000};
  return 0;
}

int __wrap_poll(struct pollfd *watched, nfds_t count, int milliseconds) {
  check_complaints();
  bool is_whole = access("copy", F_OK) == 0;
  if (is_whole) EXPECT(listened <= 10 * SECOND + SECOND / 10);

  classcast_Duration wait = until_packet < milliseconds * 1000 ? until_packet : milliseconds * 1000;
  clock_time += wait;
  listened += wait;
  until_packet -= wait;

  // The program may be suspended for a while before it's woken.
  if (until_packet > 0 && below(50) == 0) clock_time += below(20 * SECOND);
  return until_packet == 0;
}

ssize_t __wrap_recv(int socket, void *buffer, size_t room, int flags) {
  if (until_packet > 0) return errno = EAGAIN, -1;

  classcast_U8List packet = packets[kind];
  is_thrown_away = has_joined && packets_left > LAST_BLOCK && below(10) < 4;
  has_joined = true;
  if (kind <= LAST_BLOCK && !is_thrown_away) listened = 0;
  draw_packet();
  memcpy(buffer, packet.data, packet.size);
  return packet.size;
}

int __wrap_rand(void) { return is_thrown_away ? 0 : 99; }

ssize_t __wrap_sendto(int socket, const void *packet, size_t size, int flags,
                      const struct sockaddr *address, socklen_t address_size) {
  return size;
}

ssize_t __real_pwrite64(int, const void *, size_t, off_t);

ssize_t __wrap_pwrite64(int file, const void *bytes, size_t size, off_t offset) {
  clock_time += below(8 * SECOND);
  return __real_pwrite64(file, bytes, size, offset);
}

int __wrap_fsync(int file) {
  clock_time += below(12 * SECOND);
  return 0;
}

// Makes a poll, and then this many blocks, of a lesson that has two.
static void make_packets(classcast_U8List *made, uint64_t id, uint32_t blocks) {
  static const uint8_t bytes[classcast_block_size];
  classcast_Lesson lesson = {.id = id, .size = 2 * sizeof bytes};
  classcast_Pacing pacing = classcast_default_pacing();
  classcast_Sender sender;
  classcast_Sender_new(&lesson, 1, &pacing, 0, &sender);
  made[0] = classcast_Sender_next(&sender, 0).send_poll;
  for (uint32_t block = 0; block < blocks; block++)
    made[1 + block] = classcast_Sender_pack_block(&sender, block, (classcast_Bytes){bytes, sizeof bytes}).ok;
}

int main(int argc, char **argv) {
  srand48(atol(argv[1]));
  make_packets(&packets[OWN_POLL], 1, 2);
  make_packets(&packets[OTHER_POLL], 2, 1);
  packets[JUNK] = (classcast_U8List){.data = (uint8_t *)"junk", .size = 4};

  packets_left = LAST_BLOCK + 1 + below(300);
  EXPECT(laptop_main(6, (char *[]){"laptop", argv[2], argv[3], "copy", "0", "40"}) == 0);
  EXPECT(listened >= 10 * SECOND && access("copy", F_OK) == 0);
}
