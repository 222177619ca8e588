// A teacher for laptop 0 alone, which sends just the packets that it's told to.
//   prompter ADDRESS PORT FILE [PACKET...]
// It prints what the laptop lacks and asks for, and then sends each PACKET, which is a block's
// number, or two of them as in 0+3 for a combined repair.
#define main teacher_main
#include "../hosts/c/teacher.c"
#undef main

// Polls until the laptop has confirmed, or has asked for blocks, which are printed and not sent.
static void show_request(Channel *channel, classcast_Sender *sender) {
  for (bool has_asked = false;;) {
    classcast_SenderStep step = classcast_Sender_next(sender, now());
    classcast_Progress progress = classcast_Sender_progress(sender, 0).value;
    if (step.kind == classcast_SenderStep_send_block) {
      if (!has_asked) printf("lacks %u, asks for", progress.missing);
      printf(" %u", step.send_block.block);
      has_asked = true;
    } else if (step.kind == classcast_SenderStep_send_poll) {
      if (has_asked) return;
      broadcast(channel, step.send_poll);
      if (progress.standing != classcast_Standing_absent) classcast_Sender_start(sender);
      if (progress.standing == classcast_Standing_finished) {
        printf("confirms");
        return;
      }
    }

    classcast_Bytes packet;
    if (receive(channel, step.kind == classcast_SenderStep_wait ? step.wait : 0, &packet))
      classcast_Sender_hear(sender, packet);
  }
}

int main(int argc, char **argv) {
  Channel channel = open_channel(argv[1], argv[2]);
  Source source = open_source(argv[3]);
  classcast_Pacing pacing = classcast_default_pacing();
  classcast_Sender sender;
  classcast_Sender_new(&source.lesson, 1, &pacing, now(), &sender);
  show_request(&channel, &sender);
  putchar('\n');

  for (int at = 4; at < argc; at++) {
    uint32_t blocks[2];
    classcast_Extent extents[2];
    int count = sscanf(argv[at], "%u+%u", &blocks[0], &blocks[1]);
    for (int i = 0; i < count; i++) extents[i] = classcast_Lesson_extent(&source.lesson, blocks[i]).value;
    if (count == 1) broadcast(&channel, block_packet(&sender, &source, extents[0]));
    else broadcast(&channel, combined_packet(&sender, &source, (classcast_ExtentList){extents, 2, 0}));
  }
}
