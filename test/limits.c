// Drives the library from C at its limits, with no sockets and a made-up clock.
#include <stdio.h>
#include <stdlib.h>
#include <string.h>

#include "classcast.h"

#define EXPECT(condition) \
  ((condition) ? (void)0 : (printf("FAILED at line %d: %s\n", __LINE__, #condition), exit(1)))

static classcast_Sender sender;
static classcast_Receiver receivers[classcast_max_class_size];
static int64_t bytes_saved[classcast_max_class_size];
static int class_size;
static classcast_Duration now;

// Each block begins with its own offset, which shows whether it's put in the right place.
static classcast_U8List make_block(classcast_Extent extent) {
  uint8_t bytes[classcast_block_size] = {0};
  memcpy(bytes, &extent.offset, sizeof extent.offset);
  classcast_U8ListOrBadBlock packet =
      classcast_Sender_pack_block(&sender, extent.block, (classcast_Bytes){bytes, extent.size});
  EXPECT(packet.kind == classcast_U8ListOrBadBlock_ok);
  return packet.ok;
}

// Each laptop misses one packet in fifty.
static void broadcast(classcast_U8List list) {
  classcast_Bytes packet = {list.data, list.size};
  EXPECT(packet.size <= classcast_max_packet_size);
  classcast_Sender_hear(&sender, packet);
  for (int laptop = 0; laptop < class_size; laptop++) {
    if (rand() % 50 == 0) continue;
    classcast_PieceOrNone piece = classcast_Receiver_hear(&receivers[laptop], packet, now);
    if (!piece.is_some) continue;
    EXPECT(memcmp(piece.value.bytes.data, &piece.value.offset, sizeof piece.value.offset) == 0);
    EXPECT(classcast_Receiver_mark_saved(&receivers[laptop], piece.value.block));
    bytes_saved[laptop] += piece.value.bytes.size;
  }
  classcast_drop_U8List(&list);
}

static void run_lesson(int laptops, int64_t size) {
  classcast_Lesson lesson = {.id = 1, .size = size};
  classcast_Pacing pacing = classcast_default_pacing();
  class_size = laptops;
  classcast_Sender_new(&lesson, class_size, &pacing, now, &sender);
  for (int laptop = 0; laptop < class_size; laptop++) {
    classcast_Receiver_new(&lesson, laptop, &receivers[laptop]);
    bytes_saved[laptop] = 0;
  }

  for (bool is_done = false; !is_done;) {
    classcast_SenderStep step = classcast_Sender_next(&sender, now);
    if (step.kind == classcast_SenderStep_wait) now += step.wait;
    if (step.kind == classcast_SenderStep_send_block) broadcast(make_block(step.send_block));
    if (step.kind != classcast_SenderStep_send_poll) continue;

    broadcast(step.send_poll);
    for (int laptop = 0; laptop < class_size; laptop++) {
      classcast_ReceiverStep reply = classcast_Receiver_next(&receivers[laptop], now + pacing.reply_ms * 1000);
      if (reply.kind == classcast_ReceiverStep_send) broadcast(reply.send);
    }
    if (classcast_Sender_count(&sender, classcast_Standing_absent) == 0) classcast_Sender_start(&sender);
    is_done = classcast_Sender_count(&sender, classcast_Standing_finished) == class_size;
  }

  for (int laptop = 0; laptop < class_size; laptop++) {
    EXPECT(bytes_saved[laptop] == size);
    classcast_drop_Receiver(&receivers[laptop]);
  }
  classcast_drop_Sender(&sender);
}

int main(void) {
  run_lesson(classcast_max_class_size, 1000000);
  run_lesson(40, 100000000);
  run_lesson(2, 5000000000);  // Its offsets don't fit in 32 bits.
}
