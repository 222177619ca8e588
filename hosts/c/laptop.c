// Receives the first lesson that it hears announced, carrying on from any of its blocks that earlier
// runs left in the draft. FILE appears only once it's whole.
#include "common.h"
#include "draft.h"

#include <inttypes.h>

// A teacher that isn't heard in this much listening must have gone. With the whole file, the program
// then stops.
enum { PATIENCE = 10 * SECOND };

typedef struct {
  int number;
  int loss_percent;  // For a rehearsal, this share of packets is thrown away, as if the Wi-Fi were weak.
  Channel channel;
  Draft draft;

  // These are set once it has joined a lesson.
  classcast_Lesson lesson;
  classcast_Receiver receiver;
  classcast_Duration silence;  // How long it has listened since it last heard its teacher.
  bool has_given_notice;
} Laptop;

// Reads the arguments, and opens the channel and the draft that they name.
static Laptop open_laptop(int argc, char **argv) {
  if (argc != 5 && argc != 6) errx(2, "usage: laptop ADDRESS PORT FILE NUMBER [LOSS_PERCENT]");

  Laptop laptop = {.number = number_argument(argv[4], "NUMBER", 0, classcast_max_class_size - 1)};
  if (argc == 6) laptop.loss_percent = number_argument(argv[5], "LOSS_PERCENT", 0, 100);
  srand(laptop.number + 1);
  laptop.channel = open_channel(argv[1], argv[2]);
  laptop.draft = open_draft(argv[3]);
  return laptop;
}

static bool hear(Laptop *laptop, classcast_Duration limit, classcast_Bytes *packet) {
  return receive(&laptop->channel, limit, packet) && rand() % 100 >= laptop->loss_percent;
}

static classcast_Lesson wait_for_lesson(Laptop *laptop) {
  for (;;) {
    classcast_Bytes packet;
    if (!hear(laptop, SECOND, &packet)) continue;
    classcast_LessonOrNone lesson = classcast_read_announcement(packet);
    if (lesson.is_some) return lesson.value;
  }
}

static bool has_every_block(const Laptop *laptop) {
  return classcast_Receiver_missing(&laptop->receiver) == 0;
}

// Waits for a lesson, makes the draft ready for it, and tells the receiver which blocks are kept.
static void join(Laptop *laptop) {
  // Checking a large draft takes a while, so that's done before the teacher is waiting for a reply.
  Kept kept = find_kept(&laptop->draft.record, laptop->draft.file);
  classcast_Lesson lesson = wait_for_lesson(laptop);
  uint32_t blocks = classcast_Lesson_block_count(&lesson);

  bool is_carrying_on = kept.count > 0 && kept.lesson.id == lesson.id && kept.lesson.size == lesson.size;
  if (is_carrying_on) {
    printf("carrying on with %" PRIu32 " of %" PRIu32 " blocks\n", kept.count, blocks);
    fflush(stdout);
  }

  // The size comes from the network, so see that the disk has room before using memory for it.
  prepare_draft(&laptop->draft, lesson, is_carrying_on);
  laptop->lesson = lesson;
  classcast_Receiver_new_combining(&lesson, laptop->number, &laptop->receiver);
  for (uint32_t block = 0; is_carrying_on && block < blocks; block++)
    if (kept.has[block]) classcast_Receiver_mark_saved(&laptop->receiver, block);
  free(kept.has);

  // The lesson is empty, or every block was kept. Either way, the first report will confirm it.
  if (has_every_block(laptop)) put_in_place(&laptop->draft);
}

// Marking the last block lets the laptop confirm, so the file has to be on the disk by then.
static void save(Laptop *laptop, classcast_Piece piece) {
  write_piece(&laptop->draft, piece);
  if (classcast_Receiver_missing(&laptop->receiver) == 1) put_in_place(&laptop->draft);
  classcast_Receiver_mark_saved(&laptop->receiver, piece.block);
}

// Returns the block that a combined repair gives, if any. A failed read is no reason to stop, since
// the laptop then asks for plain blocks.
static classcast_RebuiltOrNone rebuild(Laptop *laptop, classcast_Bytes packet) {
  uint8_t buffers[classcast_max_combined][classcast_block_size];
  classcast_Block saved[classcast_max_combined];
  classcast_ExtentList extents = classcast_Receiver_to_read(&laptop->receiver, packet);
  size_t count = 0;
  for (; count < extents.size; count++) {
    classcast_Extent extent = extents.data[count];
    ssize_t size = pread(laptop->draft.file, buffers[count], extent.size, extent.offset);
    if (size < 0) break;
    saved[count] = (classcast_Block){.number = extent.block, .bytes = {buffers[count], size}};
  }

  classcast_drop_ExtentList(&extents);
  return classcast_Receiver_rebuild(&laptop->receiver, packet, (classcast_BlockSlice){saved, count});
}

// Passes a packet to the library, and saves any block that it gives, plain or rebuilt.
static void take_packet(Laptop *laptop, classcast_Bytes packet) {
  classcast_PieceOrNone piece = classcast_Receiver_hear(&laptop->receiver, packet, now());
  if (piece.is_some) {
    save(laptop, piece.value);
    return;
  }

  classcast_RebuiltOrNone rebuilt = rebuild(laptop, packet);
  if (!rebuilt.is_some) return;
  save(laptop, (classcast_Piece){.block = rebuilt.value.block,
                                 .offset = rebuilt.value.offset,
                                 .bytes = {rebuilt.value.bytes.data, rebuilt.value.bytes.size}});
  classcast_drop_Rebuilt(&rebuilt.value);
}

// Waits for a packet as `hear` does, and times the teacher's silence. Only listening counts, and not
// the time that the laptop spends saving or suspended.
static bool hear_and_time(Laptop *laptop, classcast_Duration limit, classcast_Bytes *packet) {
  classcast_Duration began = now();
  bool has_packet = hear(laptop, limit, packet);
  classcast_Duration waited = now() - began;
  laptop->silence += waited < limit ? waited : limit;
  if (has_packet && classcast_is_from_teacher(*packet, &laptop->lesson)) laptop->silence = 0;
  return has_packet;
}

static bool has_teacher_gone(const Laptop *laptop) { return laptop->silence >= PATIENCE; }

// Once its own teacher has gone, any lesson that's announced must be another.
static void notice_other_lesson(Laptop *laptop, classcast_Bytes packet) {
  if (!has_teacher_gone(laptop) || laptop->has_given_notice) return;
  if (!classcast_read_announcement(packet).is_some) return;
  fputs("another lesson is being sent; start again to receive it\n", stderr);
  laptop->has_given_notice = true;
}

// Returns once the file is in place, and the teacher has either listed it as finished or gone.
static void follow_lesson(Laptop *laptop) {
  for (;;) {
    classcast_ReceiverStep step = classcast_Receiver_next(&laptop->receiver, now());
    if (step.kind == classcast_ReceiverStep_finished) return;
    if (step.kind == classcast_ReceiverStep_not_in_class) errx(1, "the class has no laptop %d", laptop->number);
    if (step.kind == classcast_ReceiverStep_send) broadcast(&laptop->channel, step.send);

    classcast_Bytes packet;
    classcast_Duration limit = step.kind == classcast_ReceiverStep_wait ? step.wait : SECOND;
    bool has_packet = hear_and_time(laptop, limit, &packet);
    if (has_teacher_gone(laptop) && has_every_block(laptop)) {
      warnx("the file is whole, but the teacher may not know it");
      return;
    }

    if (!has_packet) continue;
    notice_other_lesson(laptop, packet);
    take_packet(laptop, packet);
  }
}

int main(int argc, char **argv) {
  fill_closed_streams();
  Laptop laptop = open_laptop(argc, argv);
  join(&laptop);
  follow_lesson(&laptop);

  classcast_drop_Receiver(&laptop.receiver);
  printf("saved %s\n", laptop.draft.final_path);
  return 0;
}
