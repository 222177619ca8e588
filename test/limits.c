// Drives the library from C at its limits, with no sockets and a made-up clock. Each lesson
// runs with the plain calls alone, and then with combining on.
#include <stdio.h>
#include <stdlib.h>
#include <string.h>

#include "classcast.h"

#define EXPECT(condition) \
  ((condition) ? (void)0 : (printf("FAILED at line %d: %s\n", __LINE__, #condition), exit(1)))

static classcast_Sender sender;
static classcast_Receiver receivers[classcast_max_class_size];
static int64_t bytes_saved[classcast_max_class_size];
static int class_size;
static bool is_combining;
static int64_t blocks_rebuilt;
static classcast_Duration now;

// Each block begins with its own offset, which shows whether it's put in the right place.
static classcast_BlockSlice read_blocks(const classcast_Extent *extents, size_t count) {
  static uint8_t bytes[classcast_max_combined][classcast_block_size];
  static classcast_Block blocks[classcast_max_combined];
  EXPECT(count <= classcast_max_combined);
  for (size_t i = 0; i < count; i++) {
    memcpy(bytes[i], &extents[i].offset, sizeof extents[i].offset);
    blocks[i] = (classcast_Block){.number = extents[i].block, .bytes = {bytes[i], extents[i].size}};
  }
  return (classcast_BlockSlice){blocks, count};
}

static classcast_U8List make_block(classcast_Extent extent) {
  classcast_U8ListOrBadBlock packet =
      classcast_Sender_pack_block(&sender, extent.block, read_blocks(&extent, 1).data->bytes);
  EXPECT(packet.kind == classcast_U8ListOrBadBlock_ok);
  return packet.ok;
}

static classcast_U8List make_repair(classcast_ExtentList extents) {
  EXPECT(is_combining);
  classcast_U8ListOrBadCombination packet =
      classcast_Sender_pack_combined(&sender, read_blocks(extents.data, extents.size));
  EXPECT(packet.kind == classcast_U8ListOrBadCombination_ok);
  classcast_drop_ExtentList(&extents);
  return packet.ok;
}

static void save(int laptop, uint32_t block, int64_t offset, classcast_Bytes bytes) {
  EXPECT(memcmp(bytes.data, &offset, sizeof offset) == 0);
  EXPECT(classcast_Receiver_mark_saved(&receivers[laptop], block));
  bytes_saved[laptop] += bytes.size;
}

static void rebuild(int laptop, classcast_Bytes packet) {
  classcast_ExtentList extents = classcast_Receiver_to_read(&receivers[laptop], packet);
  if (extents.size > 0) {
    classcast_RebuiltOrNone result =
        classcast_Receiver_rebuild(&receivers[laptop], packet, read_blocks(extents.data, extents.size));
    EXPECT(result.is_some);
    classcast_Rebuilt rebuilt = result.value;
    save(laptop, rebuilt.block, rebuilt.offset, (classcast_Bytes){rebuilt.bytes.data, rebuilt.bytes.size});
    classcast_drop_Rebuilt(&rebuilt);
    blocks_rebuilt++;
  }
  classcast_drop_ExtentList(&extents);
}

// Each laptop misses one packet in fifty.
static void broadcast(classcast_U8List list) {
  classcast_Bytes packet = {list.data, list.size};
  EXPECT(packet.size <= classcast_max_packet_size);
  classcast_Sender_hear(&sender, packet);
  for (int laptop = 0; laptop < class_size; laptop++) {
    if (rand() % 50 == 0) continue;
    classcast_PieceOrNone piece = classcast_Receiver_hear(&receivers[laptop], packet, now);
    if (piece.is_some) save(laptop, piece.value.block, piece.value.offset, piece.value.bytes);
    else if (is_combining) rebuild(laptop, packet);
  }
  classcast_drop_U8List(&list);
}

static void run_lesson(int laptops, int64_t size) {
  classcast_Lesson lesson = {.id = 1, .size = size};
  classcast_Pacing pacing = classcast_default_pacing();
  class_size = laptops;
  blocks_rebuilt = 0;
  if (is_combining) classcast_Sender_new_combining(&lesson, class_size, &pacing, now, &sender);
  else classcast_Sender_new(&lesson, class_size, &pacing, now, &sender);
  for (int laptop = 0; laptop < class_size; laptop++) {
    if (is_combining) classcast_Receiver_new_combining(&lesson, laptop, &receivers[laptop]);
    else classcast_Receiver_new(&lesson, laptop, &receivers[laptop]);
    bytes_saved[laptop] = 0;
  }

  for (bool is_done = false; !is_done;) {
    classcast_SenderStep step = classcast_Sender_next(&sender, now);
    if (step.kind == classcast_SenderStep_wait) now += step.wait;
    if (step.kind == classcast_SenderStep_send_block) broadcast(make_block(step.send_block));
    if (step.kind == classcast_SenderStep_send_combined) broadcast(make_repair(step.send_combined));
    if (step.kind != classcast_SenderStep_send_poll) continue;

    broadcast(step.send_poll);
    for (int laptop = 0; laptop < class_size; laptop++) {
      classcast_ReceiverStep reply = classcast_Receiver_next(&receivers[laptop], now + pacing.reply_ms * 1000);
      if (reply.kind == classcast_ReceiverStep_send) broadcast(reply.send);
    }
    if (classcast_Sender_count(&sender, classcast_Standing_absent) == 0) classcast_Sender_start(&sender);
    is_done = classcast_Sender_count(&sender, classcast_Standing_finished) == class_size;
  }

  for (int laptop = 0; laptop < class_size; laptop++) {
    EXPECT(bytes_saved[laptop] == size);
    classcast_drop_Receiver(&receivers[laptop]);
  }
  classcast_drop_Sender(&sender);
  EXPECT((blocks_rebuilt > 0) == is_combining);
}

int main(void) {
  for (int choice = 0; choice < 2; choice++) {
    is_combining = choice;
    run_lesson(classcast_max_class_size, 1000000);
    run_lesson(40, 100000000);
    run_lesson(2, 5000000000);  // Its offsets don't fit in 32 bits.
  }
}
