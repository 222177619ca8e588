// Receives the first lesson that it hears announced, carrying on from any of its blocks that earlier
// runs left in the draft. FILE appears only once it's whole.
#include "common.h"
#include "record.h"

#include <inttypes.h>
#include <libgen.h>
#include <limits.h>
#include <sys/file.h>
#include <sys/stat.h>

// A teacher that isn't heard in this much listening must have gone. With the whole file, the program
// then stops.
enum { PATIENCE = 10 * SECOND };

// For a rehearsal, this share of packets is thrown away, as if the Wi-Fi were weak.
static int loss_percent;

static bool hear(Channel *channel, classcast_Duration limit, classcast_Bytes *packet) {
  return receive(channel, limit, packet) && rand() % 100 >= loss_percent;
}

static classcast_Lesson wait_for_lesson(Channel *channel) {
  for (;;) {
    classcast_Bytes packet;
    if (!hear(channel, SECOND, &packet)) continue;
    classcast_LessonOrNone lesson = classcast_read_announcement(packet);
    if (lesson.is_some) return lesson.value;
  }
}

// Returns true if the path still leads to this open file.
static bool is_at(int file, const char *path) {
  struct stat opened, named;
  return !fstat(file, &opened) && !stat(path, &named) &&
         opened.st_dev == named.st_dev && opened.st_ino == named.st_ino;
}

// Takes the draft's lock, since another run may be writing to it, or may have just put it in place.
static int open_draft(const char *draft, const char *path) {
  for (int stream = STDOUT_FILENO; stream <= STDERR_FILENO; stream++)
    if (is_at(stream, draft)) discard_stream(stream);

  int file = open(draft, O_RDWR | O_CREAT, 0666);
  if (file < 0) err(1, "can't create %s", draft);

  bool is_locked = flock(file, LOCK_EX | LOCK_NB) == 0;
  if (!is_locked && errno != EWOULDBLOCK) err(1, "can't lock %s", draft);
  if (!is_locked || !is_at(file, draft)) errx(1, "%s is already being received", path);
  return file;
}

// Waits for a lesson, makes the draft ready for it, and tells the receiver which blocks are kept.
static classcast_Lesson join(classcast_Receiver *receiver, int number, Channel *channel, int file,
                             const char *draft, Record *record) {
  // Checking a large draft takes a while, so that's done before the teacher is waiting for a reply.
  Kept kept = find_kept(record, file);
  classcast_Lesson lesson = wait_for_lesson(channel);
  uint32_t blocks = classcast_Lesson_block_count(&lesson);

  bool is_carrying_on = kept.count > 0 && kept.lesson.id == lesson.id && kept.lesson.size == lesson.size;
  if (is_carrying_on) {
    printf("carrying on with %" PRIu32 " of %" PRIu32 " blocks\n", kept.count, blocks);
    fflush(stdout);
  } else {
    remove_record(record);
  }

  // The size comes from the network, so see that the disk has room before using memory for it.
  if (ftruncate(file, is_carrying_on ? lesson.size : 0)) err(1, "can't trim %s", draft);
  if (lesson.size > 0) {
    if ((errno = posix_fallocate(file, 0, lesson.size))) err(1, "no room for the lesson");
    open_record(record, lesson);
  }

  classcast_Receiver_new_combining(&lesson, number, receiver);
  for (uint32_t block = 0; is_carrying_on && block < blocks; block++)
    if (kept.has[block]) classcast_Receiver_mark_saved(receiver, block);
  free(kept.has);
  return lesson;
}

static void write_piece(int file, classcast_Piece piece) {
  for (size_t done = 0; done < piece.bytes.size;) {
    ssize_t size = pwrite(file, piece.bytes.data + done, piece.bytes.size - done, piece.offset + done);
    if (size < 0) err(1, "can't write the lesson");
    done += size;
  }
}

// Returns the block that a combined repair gives, if any. A failed read is no reason to stop, since
// the laptop then asks for plain blocks.
static classcast_RebuiltOrNone rebuild(classcast_Receiver *receiver, classcast_Bytes packet, int file) {
  uint8_t buffers[classcast_max_combined][classcast_block_size];
  classcast_Block saved[classcast_max_combined];
  classcast_ExtentList extents = classcast_Receiver_to_read(receiver, packet);
  size_t count = 0;
  for (; count < extents.size; count++) {
    classcast_Extent extent = extents.data[count];
    ssize_t size = pread(file, buffers[count], extent.size, extent.offset);
    if (size < 0) break;
    saved[count] = (classcast_Block){.number = extent.block, .bytes = {buffers[count], size}};
  }

  classcast_drop_ExtentList(&extents);
  return classcast_Receiver_rebuild(receiver, packet, (classcast_BlockSlice){saved, count});
}

// A file's name is kept in its folder, so a power cut can undo a rename until that's synced too.
static void sync_name(const char *path) {
  char name[PATH_MAX];
  snprintf(name, sizeof name, "%s", path);
  int folder = open(dirname(name), O_RDONLY | O_DIRECTORY);
  if (folder < 0 || fsync(folder) || close(folder)) err(1, "can't save %s", path);
}

// Puts the file's contents and name on the disk. Closing it gives up the lock, so that comes last.
static void complete(int file, const char *draft, const char *path, Record *record) {
  if (fsync(file)) {
    // The blocks may still read back from memory, and a later run's sync wouldn't write them again.
    warn("can't save %s", path);
    remove_record(record);
    exit(1);
  }

  if (!is_at(file, draft)) errx(1, "can't save %s: %s was removed or replaced", path, draft);
  if (rename(draft, path)) err(1, "can't save %s", path);
  remove_record(record);
  sync_name(path);
  if (close(file)) err(1, "can't save %s", path);
}

// Marking the last block lets the laptop confirm, so the file has to be on the disk by then.
static void save(classcast_Receiver *receiver, classcast_Piece piece, int file, const char *draft,
                 const char *path, Record *record) {
  write_piece(file, piece);
  note_piece(record, piece);
  if (classcast_Receiver_missing(receiver) == 1) complete(file, draft, path, record);
  classcast_Receiver_mark_saved(receiver, piece.block);
}

int main(int argc, char **argv) {
  fill_closed_streams();
  if (argc != 5 && argc != 6) errx(2, "usage: laptop ADDRESS PORT FILE NUMBER [LOSS_PERCENT]");
  int number = number_argument(argv[4], "NUMBER", 0, classcast_max_class_size - 1);
  if (argc == 6) loss_percent = number_argument(argv[5], "LOSS_PERCENT", 0, 100);
  srand(number + 1);
  Channel channel = open_channel(argv[1], argv[2]);

  const char *path = argv[3];
  char draft[PATH_MAX];
  if (snprintf(draft, sizeof draft, "%s.part", path) >= PATH_MAX) errx(2, "FILE is too long");
  int file = open_draft(draft, path);
  Record record = record_beside(draft);

  classcast_Receiver receiver;
  classcast_Lesson lesson = join(&receiver, number, &channel, file, draft, &record);

  // The lesson is empty, or every block was kept. Either way, the first report will confirm it.
  if (classcast_Receiver_missing(&receiver) == 0) complete(file, draft, path, &record);

  bool has_given_notice = false;
  for (classcast_Duration silence = 0;;) {
    classcast_ReceiverStep step = classcast_Receiver_next(&receiver, now());
    if (step.kind == classcast_ReceiverStep_finished) break;
    if (step.kind == classcast_ReceiverStep_not_in_class) errx(1, "the class has no laptop %d", number);
    if (step.kind == classcast_ReceiverStep_send) broadcast(&channel, step.send);

    classcast_Bytes packet;
    classcast_Duration limit = step.kind == classcast_ReceiverStep_wait ? step.wait : SECOND;
    classcast_Duration began = now();
    bool has_packet = hear(&channel, limit, &packet);

    // Only listening counts, and not the time that it spends saving or suspended.
    classcast_Duration waited = now() - began;
    silence += waited < limit ? waited : limit;
    if (has_packet && classcast_is_from_teacher(packet, &lesson)) silence = 0;
    if (silence >= PATIENCE && classcast_Receiver_missing(&receiver) == 0) {
      warnx("the file is whole, but the teacher may not know it");
      break;
    }

    if (!has_packet) continue;
    if (silence >= PATIENCE && !has_given_notice && classcast_read_announcement(packet).is_some) {
      fputs("another lesson is being sent; start again to receive it\n", stderr);
      has_given_notice = true;
    }

    classcast_PieceOrNone piece = classcast_Receiver_hear(&receiver, packet, now());
    if (piece.is_some) {
      save(&receiver, piece.value, file, draft, path, &record);
      continue;
    }

    classcast_RebuiltOrNone rebuilt = rebuild(&receiver, packet, file);
    if (!rebuilt.is_some) continue;
    classcast_Piece mended = {.block = rebuilt.value.block,
                              .offset = rebuilt.value.offset,
                              .bytes = {rebuilt.value.bytes.data, rebuilt.value.bytes.size}};
    save(&receiver, mended, file, draft, path, &record);
    classcast_drop_Rebuilt(&rebuilt.value);
  }

  classcast_drop_Receiver(&receiver);
  printf("saved %s\n", path);
  return 0;
}
