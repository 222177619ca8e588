// The laptop's draft, FILE.part, which holds the blocks until they're all there and then becomes
// FILE. A run holds the draft's lock from when it opens it until it's in place.
#pragma once
#include "common.h"
#include "record.h"

#include <libgen.h>
#include <limits.h>
#include <sys/file.h>
#include <sys/stat.h>

typedef struct {
  const char *final_path;  // FILE
  char path[PATH_MAX];     // FILE.part
  int file;
  Record record;
} Draft;

// Returns true if the path still leads to this open file.
static bool is_at(int file, const char *path) {
  struct stat opened, named;
  return !fstat(file, &opened) && !stat(path, &named) &&
         opened.st_dev == named.st_dev && opened.st_ino == named.st_ino;
}

// If the program was started with its output sent to the draft, whatever it printed would be written
// over the blocks.
static void discard_streams_to(const char *path) {
  for (int stream = STDOUT_FILENO; stream <= STDERR_FILENO; stream++)
    if (is_at(stream, path)) discard_stream(stream);
}

// Takes the draft's lock, since another run may be writing to it, or may have just put it in place.
static Draft open_draft(const char *final_path) {
  Draft draft = {.final_path = final_path};
  if (snprintf(draft.path, sizeof draft.path, "%s.part", final_path) >= PATH_MAX)
    errx(2, "FILE is too long");
  discard_streams_to(draft.path);

  draft.file = open(draft.path, O_RDWR | O_CREAT, 0666);
  if (draft.file < 0) err(1, "can't create %s", draft.path);

  bool is_locked = flock(draft.file, LOCK_EX | LOCK_NB) == 0;
  if (!is_locked && errno != EWOULDBLOCK) err(1, "can't lock %s", draft.path);
  if (!is_locked || !is_at(draft.file, draft.path)) errx(1, "%s is already being received", final_path);

  draft.record = record_beside(draft.path);
  return draft;
}

// Makes room for the lesson. Unless the laptop is carrying on, it drops what earlier runs left.
static void prepare_draft(Draft *draft, classcast_Lesson lesson, bool is_carrying_on) {
  if (!is_carrying_on) remove_record(&draft->record);
  if (ftruncate(draft->file, is_carrying_on ? lesson.size : 0)) err(1, "can't trim %s", draft->path);
  if (lesson.size == 0) return;

  if ((errno = posix_fallocate(draft->file, 0, lesson.size))) err(1, "no room for the lesson");
  open_record(&draft->record, lesson);
}

static void write_piece(Draft *draft, classcast_Piece piece) {
  for (size_t done = 0; done < piece.bytes.size;) {
    ssize_t size = pwrite(draft->file, piece.bytes.data + done, piece.bytes.size - done, piece.offset + done);
    if (size < 0) err(1, "can't write the lesson");
    done += size;
  }

  note_piece(&draft->record, piece);
}

// A file's name is kept in its folder, so a power cut can undo a rename until that's synced too.
static void sync_name(const char *path) {
  char name[PATH_MAX];
  snprintf(name, sizeof name, "%s", path);
  int folder = open(dirname(name), O_RDONLY | O_DIRECTORY);
  if (folder < 0 || fsync(folder) || close(folder)) err(1, "can't save %s", path);
}

// Puts the file's contents and name on the disk. Closing it gives up the lock, so that comes last.
static void put_in_place(Draft *draft) {
  if (fsync(draft->file)) {
    // The blocks may still read back from memory, and a later run's sync wouldn't write them again.
    warn("can't save %s", draft->final_path);
    remove_record(&draft->record);
    exit(1);
  }

  if (!is_at(draft->file, draft->path))
    errx(1, "can't save %s: %s was removed or replaced", draft->final_path, draft->path);
  if (rename(draft->path, draft->final_path)) err(1, "can't save %s", draft->final_path);
  remove_record(&draft->record);
  sync_name(draft->final_path);
  if (close(draft->file)) err(1, "can't save %s", draft->final_path);
}
