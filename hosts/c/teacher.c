// Sends a file to the class. It runs until every laptop has finished, or it's interrupted.
#include "common.h"

#include <signal.h>
#include <sys/stat.h>

// Polls that go out after the last confirmation, so that the laptops learn that they can stop.
enum { FAREWELL_POLLS = 10 };

static volatile sig_atomic_t is_interrupted;
static void interrupt(int signal) { is_interrupted = signal; }

// The id is a hash of the file (FNV-1a), so a teacher who restarts carries on the same lesson.
static classcast_Lesson describe(int file, const char *path) {
  struct stat status;
  if (fstat(file, &status) || !S_ISREG(status.st_mode)) errx(1, "%s isn't an ordinary file", path);
  if (status.st_size > classcast_max_file_size) errx(1, "%s is too large", path);

  uint64_t hash = 0xcbf29ce484222325;
  uint8_t chunk[1 << 16];
  for (ssize_t size; (size = read(file, chunk, sizeof chunk)) != 0;) {
    if (size < 0) err(1, "can't read %s", path);
    for (ssize_t i = 0; i < size; i++) hash = (hash ^ chunk[i]) * 0x100000001b3;
  }
  return (classcast_Lesson){.id = hash, .size = status.st_size};
}

static classcast_U8List read_block(const classcast_Sender *sender, int file, classcast_Extent extent) {
  uint8_t bytes[classcast_block_size];
  ssize_t size = pread(file, bytes, extent.size, extent.offset);
  if (size < 0) err(1, "can't read the lesson");

  classcast_U8ListOrBadBlock packet =
      classcast_Sender_pack_block(sender, extent.block, (classcast_Bytes){bytes, size});
  if (packet.kind != classcast_U8ListOrBadBlock_ok) errx(1, "the lesson has become shorter");
  return packet.ok;
}

// Prints a line for each laptop whose standing has changed.
static void show_changes(const classcast_Sender *sender, int class_size, classcast_Standing *shown) {
  static const char *const words[] = {
      [classcast_Standing_receiving] = "joined",
      [classcast_Standing_waiting] = "waits for catch-up",
      [classcast_Standing_catching_up] = "is catching up",
      [classcast_Standing_finished] = "finished",
  };
  for (int laptop = 0; laptop < class_size; laptop++) {
    classcast_Standing standing = classcast_Sender_progress(sender, laptop).value.standing;
    if (standing != shown[laptop]) printf("laptop %d %s\n", laptop, words[standing]);
    shown[laptop] = standing;
  }
  fflush(stdout);
}

// Returns true if everyone has finished.
static bool show_result(const classcast_Sender *sender, int class_size) {
  for (int laptop = 0; laptop < class_size; laptop++) {
    classcast_Progress progress = classcast_Sender_progress(sender, laptop).value;
    if (progress.standing == classcast_Standing_absent)
      printf("laptop %d never joined\n", laptop);
    else if (progress.standing != classcast_Standing_finished)
      printf("laptop %d lacked %u blocks at its last report\n", laptop, progress.missing);
  }

  int finished = classcast_Sender_count(sender, classcast_Standing_finished);
  printf("%d of %d laptops finished\n", finished, class_size);
  return finished == class_size;
}

int main(int argc, char **argv) {
  if (argc != 6) errx(2, "usage: teacher ADDRESS PORT FILE CLASS_SIZE SECONDS_TO_JOIN");
  int class_size = number_argument(argv[4], "CLASS_SIZE", 1, classcast_max_class_size);
  int64_t time_to_join = number_argument(argv[5], "SECONDS_TO_JOIN", 0, INT32_MAX) * (int64_t)SECOND;
  Channel channel = open_channel(argv[1], argv[2]);
  int file = open(argv[3], O_RDONLY);
  if (file < 0) err(1, "can't open %s", argv[3]);

  classcast_Lesson lesson = describe(file, argv[3]);
  classcast_Pacing pacing = classcast_default_pacing();
  classcast_Duration began = now();
  classcast_Sender sender;
  classcast_Sender_new(&lesson, class_size, &pacing, began, &sender);
  signal(SIGINT, interrupt);
  signal(SIGTERM, interrupt);

  classcast_Standing shown[classcast_max_class_size] = {classcast_Standing_absent};
  for (int farewells = 0; farewells < FAREWELL_POLLS && !is_interrupted;) {
    classcast_SenderStep step = classcast_Sender_next(&sender, now());
    if (step.kind == classcast_SenderStep_send_block) {
      broadcast(&channel, read_block(&sender, file, step.send_block));
    } else if (step.kind == classcast_SenderStep_send_poll) {
      broadcast(&channel, step.send_poll);
      show_changes(&sender, class_size, shown);

      bool is_everyone_here = classcast_Sender_count(&sender, classcast_Standing_absent) == 0;
      if (is_everyone_here || now() - began >= time_to_join) classcast_Sender_start(&sender);
      bool is_done = classcast_Sender_count(&sender, classcast_Standing_finished) == class_size;
      farewells = is_done ? farewells + 1 : 0;
    }

    classcast_Bytes packet;
    if (receive(&channel, step.kind == classcast_SenderStep_wait ? step.wait : 0, &packet))
      classcast_Sender_hear(&sender, packet);
  }

  bool is_done = show_result(&sender, class_size);
  classcast_drop_Sender(&sender);
  return is_done ? 0 : 1;
}
