// Sends a file to the class. It runs until every laptop has finished, or it's interrupted.
#include "common.h"

#include <inttypes.h>
#include <signal.h>
#include <sys/stat.h>

// Polls that go out after the last confirmation, so that the laptops learn that they can stop.
enum { FAREWELL_POLLS = 10 };

static volatile sig_atomic_t is_interrupted;
static void interrupt(int signal) { is_interrupted = signal; }

// The lesson's file, and how it was when the program began.
typedef struct {
  const char *path;
  int file;
  classcast_Lesson lesson;
  uint64_t *hashes;  // Of all the bytes before each block, and lastly of the whole file.
} Source;

// Adds bytes to an FNV-1a hash.
static uint64_t hash_on(uint64_t hash, classcast_Bytes bytes) {
  for (size_t i = 0; i < bytes.size; i++) hash = (hash ^ bytes.data[i]) * 0x100000001b3;
  return hash;
}

static classcast_Bytes read_block(const Source *source, uint32_t block, uint8_t *buffer) {
  ssize_t size = pread(source->file, buffer, classcast_block_size, (off_t)block * classcast_block_size);
  if (size < 0) err(1, "can't read %s", source->path);
  return (classcast_Bytes){buffer, size};
}

// The id is a hash of the file, so a teacher who restarts carries on the same lesson.
static Source open_source(const char *path) {
  Source source = {.path = path, .file = open(path, O_RDONLY)};
  if (source.file < 0) err(1, "can't open %s", path);

  struct stat status;
  if (fstat(source.file, &status) || !S_ISREG(status.st_mode)) errx(1, "%s isn't an ordinary file", path);
  if (status.st_size > classcast_max_file_size) errx(1, "%s is too large", path);
  source.lesson.size = status.st_size;

  size_t count = classcast_Lesson_block_count(&source.lesson);
  if (!(source.hashes = calloc(count + 1, sizeof *source.hashes))) err(1, "%s is too large", path);
  source.hashes[0] = 0xcbf29ce484222325;
  uint8_t buffer[classcast_block_size];
  for (size_t block = 0; block < count; block++)
    source.hashes[block + 1] = hash_on(source.hashes[block], read_block(&source, block, buffer));

  source.lesson.id = source.hashes[count];
  return source;
}

// Stops the program if the file has changed, or the laptops would get parts of two versions.
static classcast_Block unchanged_block(const Source *source, classcast_Extent extent, uint8_t *buffer) {
  classcast_Bytes bytes = read_block(source, extent.block, buffer);
  if ((int64_t)bytes.size != extent.size ||
      lseek(source->file, 0, SEEK_END) != source->lesson.size ||
      hash_on(source->hashes[extent.block], bytes) != source->hashes[extent.block + 1])
    errx(1, "the lesson has changed, so start the teacher and the laptops again");
  return (classcast_Block){.number = extent.block, .bytes = bytes};
}

static classcast_U8List block_packet(const classcast_Sender *sender, const Source *source,
                                     classcast_Extent extent) {
  uint8_t buffer[classcast_block_size];
  classcast_Block block = unchanged_block(source, extent, buffer);
  classcast_U8ListOrBadBlock packet = classcast_Sender_pack_block(sender, block.number, block.bytes);
  if (packet.kind != classcast_U8ListOrBadBlock_ok) errx(1, "can't pack a block");
  return packet.ok;
}

static classcast_U8List combined_packet(const classcast_Sender *sender, const Source *source,
                                        classcast_ExtentList extents) {
  uint8_t buffers[classcast_max_combined][classcast_block_size];
  classcast_Block blocks[classcast_max_combined];
  for (size_t i = 0; i < extents.size; i++) blocks[i] = unchanged_block(source, extents.data[i], buffers[i]);

  classcast_U8ListOrBadCombination packet =
      classcast_Sender_pack_combined(sender, (classcast_BlockSlice){blocks, extents.size});
  if (packet.kind != classcast_U8ListOrBadCombination_ok) errx(1, "can't pack a combined repair");
  return packet.ok;
}

// How many packets of each kind have gone out, apart from polls.
typedef struct {
  uint64_t plain, combined;
} Sent;

// Prints a line for each laptop whose standing has changed.
static void show_changes(const classcast_Sender *sender, int class_size, classcast_Standing *shown) {
  static const char *const words[] = {
      [classcast_Standing_receiving] = "joined",
      [classcast_Standing_waiting] = "waits for catch-up",
      [classcast_Standing_catching_up] = "is catching up",
      [classcast_Standing_finished] = "finished",
  };
  for (int laptop = 0; laptop < class_size; laptop++) {
    classcast_Standing standing = classcast_Sender_progress(sender, laptop).value.standing;
    if (standing != shown[laptop]) printf("laptop %d %s\n", laptop, words[standing]);
    shown[laptop] = standing;
  }
  fflush(stdout);
}

// Returns true if everyone has finished.
static bool show_result(const classcast_Sender *sender, int class_size, Sent sent, uint32_t blocks) {
  for (int laptop = 0; laptop < class_size; laptop++) {
    classcast_Progress progress = classcast_Sender_progress(sender, laptop).value;
    if (progress.standing == classcast_Standing_absent)
      printf("laptop %d never joined\n", laptop);
    else if (progress.standing != classcast_Standing_finished)
      printf("laptop %d lacked %u blocks at its last report\n", laptop, progress.missing);
  }

  printf("sent %" PRIu64 " packets for %" PRIu32 " blocks, %" PRIu64 " of them combined\n",
         sent.plain + sent.combined, blocks, sent.combined);

  int finished = classcast_Sender_count(sender, classcast_Standing_finished);
  printf("%d of %d laptops finished\n", finished, class_size);
  return finished == class_size;
}

int main(int argc, char **argv) {
  fill_closed_streams();
  if (argc != 6) errx(2, "usage: teacher ADDRESS PORT FILE CLASS_SIZE SECONDS_TO_JOIN");
  int class_size = number_argument(argv[4], "CLASS_SIZE", 1, classcast_max_class_size);
  int64_t time_to_join = number_argument(argv[5], "SECONDS_TO_JOIN", 0, INT32_MAX) * (int64_t)SECOND;
  Channel channel = open_channel(argv[1], argv[2]);
  Source source = open_source(argv[3]);

  classcast_Pacing pacing = classcast_default_pacing();
  classcast_Duration began = now();
  classcast_Sender sender;
  classcast_Sender_new_combining(&source.lesson, class_size, &pacing, began, &sender);
  signal(SIGINT, interrupt);
  signal(SIGTERM, interrupt);

  classcast_Standing shown[classcast_max_class_size] = {classcast_Standing_absent};
  Sent sent = {0};
  for (int farewells = 0; farewells < FAREWELL_POLLS && !is_interrupted;) {
    classcast_SenderStep step = classcast_Sender_next(&sender, now());
    if (step.kind == classcast_SenderStep_send_block) {
      broadcast(&channel, block_packet(&sender, &source, step.send_block));
      sent.plain++;
    } else if (step.kind == classcast_SenderStep_send_combined) {
      broadcast(&channel, combined_packet(&sender, &source, step.send_combined));
      classcast_drop_ExtentList(&step.send_combined);
      sent.combined++;
    } else if (step.kind == classcast_SenderStep_send_poll) {
      broadcast(&channel, step.send_poll);
      show_changes(&sender, class_size, shown);

      bool is_everyone_here = classcast_Sender_count(&sender, classcast_Standing_absent) == 0;
      if (is_everyone_here || now() - began >= time_to_join) classcast_Sender_start(&sender);
      bool is_done = classcast_Sender_count(&sender, classcast_Standing_finished) == class_size;
      farewells = is_done ? farewells + 1 : 0;
    }

    classcast_Bytes packet;
    if (receive(&channel, step.kind == classcast_SenderStep_wait ? step.wait : 0, &packet))
      classcast_Sender_hear(&sender, packet);
  }

  bool is_done = show_result(&sender, class_size, sent, classcast_Lesson_block_count(&source.lesson));
  classcast_drop_Sender(&sender);
  free(source.hashes);
  return is_done ? 0 : 1;
}
