// The socket, the clock, the standard streams and the argument checks that teacher.c and laptop.c
// share. For Linux.
#pragma once
#define _FILE_OFFSET_BITS 64

#include <arpa/inet.h>
#include <err.h>
#include <errno.h>
#include <fcntl.h>
#include <poll.h>
#include <stdio.h>
#include <stdlib.h>
#include <sys/socket.h>
#include <time.h>
#include <unistd.h>

#include "classcast.h"

enum { SECOND = 1000000 };  // The library's times are in microseconds.

static classcast_Duration now(void) {
  struct timespec time;
  clock_gettime(CLOCK_MONOTONIC, &time);
  return (int64_t)time.tv_sec * SECOND + time.tv_nsec / 1000;
}

// Throws away whatever is printed to a standard stream from now on.
static void discard_stream(int stream) {
  int null = open("/dev/null", O_RDWR);
  if (null < 0 || dup2(null, stream) < 0) err(1, "can't open /dev/null");
  if (null != stream) close(null);
}

// Call this first. Otherwise a file could be given a closed stream's number, and be printed into.
static void fill_closed_streams(void) {
  for (int stream = STDIN_FILENO; stream <= STDERR_FILENO; stream++)
    if (fcntl(stream, F_GETFD) < 0) discard_stream(stream);
}

static long number_argument(const char *text, const char *name, long low, long high) {
  char *end;
  long number = strtol(text, &end, 10);
  if (end == text || *end || number < low || number > high)
    errx(2, "%s must be a number from %ld to %ld", name, low, high);
  return number;
}

// Everyone sends to, and listens on, one broadcast address and port.
typedef struct {
  int socket;
  struct sockaddr_in address;
  uint8_t buffer[classcast_max_packet_size];
} Channel;

static Channel open_channel(const char *address, const char *port) {
  Channel channel = {.address.sin_family = AF_INET};
  channel.address.sin_port = htons(number_argument(port, "PORT", 1, 65535));
  if (inet_pton(AF_INET, address, &channel.address.sin_addr) != 1)
    errx(2, "%s isn't an IPv4 address", address);

  int on = 1;
  channel.socket = socket(AF_INET, SOCK_DGRAM, 0);
  if (channel.socket < 0 ||
      setsockopt(channel.socket, SOL_SOCKET, SO_BROADCAST, &on, sizeof on) ||
      setsockopt(channel.socket, SOL_SOCKET, SO_REUSEADDR, &on, sizeof on) ||
      bind(channel.socket, (struct sockaddr *)&channel.address, sizeof channel.address))
    err(1, "can't listen on %s port %s", address, port);
  return channel;
}

// Sends a packet that the library made, and frees it.
static void broadcast(Channel *channel, classcast_U8List packet) {
  ssize_t sent = sendto(channel->socket, packet.data, packet.size, 0,
                        (struct sockaddr *)&channel->address, sizeof channel->address);

  // These come and go with the Wi-Fi, and the library repairs them like any other loss.
  if (sent < 0 && errno != ENOBUFS && errno != ENETDOWN && errno != ENETUNREACH && errno != EINTR)
    err(1, "can't send");
  classcast_drop_U8List(&packet);
}

// Waits for a packet, which is good until the next call. Returns false if none came in time.
static bool receive(Channel *channel, classcast_Duration limit, classcast_Bytes *packet) {
  struct pollfd watched = {.fd = channel->socket, .events = POLLIN};
  if (poll(&watched, 1, (limit + 999) / 1000) < 0 && errno != EINTR) err(1, "can't wait");

  ssize_t size = recv(channel->socket, channel->buffer, sizeof channel->buffer, MSG_DONTWAIT);
  if (size < 0 && errno == EAGAIN) return false;
  if (size < 0) err(1, "can't receive");
  *packet = (classcast_Bytes){channel->buffer, size};
  return true;
}
