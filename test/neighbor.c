// Sends laptop 1's report for a lesson five times a second for 25 s, as if a teacher were polling it.
//   neighbor ADDRESS PORT FILE
#define main teacher_main
#include "../hosts/c/teacher.c"
#undef main

// The poll that it answers is made here, and is never broadcast.
static classcast_U8List make_report(classcast_Lesson lesson) {
  classcast_Pacing pacing = classcast_default_pacing();
  classcast_Sender sender;
  classcast_Sender_new(&lesson, 2, &pacing, 0, &sender);
  classcast_U8List poll = classcast_Sender_next(&sender, 0).send_poll;

  classcast_Receiver receiver;
  classcast_Receiver_new(&lesson, 1, &receiver);
  classcast_Receiver_hear(&receiver, (classcast_Bytes){poll.data, poll.size}, 0);
  classcast_ReceiverStep step = classcast_Receiver_next(&receiver, SECOND);
  if (step.kind != classcast_ReceiverStep_send) errx(1, "it has no report");
  return step.send;
}

int main(int argc, char **argv) {
  if (argc != 4) errx(2, "usage: neighbor ADDRESS PORT FILE");
  Channel channel = open_channel(argv[1], argv[2]);
  Source source = open_source(argv[3]);
  for (int sent = 0; sent < 5 * 25; sent++) {
    broadcast(&channel, make_report(source.lesson));
    usleep(SECOND / 5);
  }
}
