// The laptop's record of the blocks in its draft, from which a later run carries on. It has a
// heading, and then a place for each block's receipt, which is 0 until the block is written.
//
// It's never synced, since waiting for the disk would lose packets. After a power cut it may name
// blocks that never reached the draft, so a block is kept only if it reads back to its receipt.
// Use it only while holding the draft's lock.
#pragma once
#include "common.h"

#include <limits.h>

typedef struct {
  uint64_t lesson_id;
  int64_t lesson_size;
} Heading;

typedef struct {
  char path[PATH_MAX + sizeof ".kept"];
  int file;
  classcast_Lesson lesson;
  bool has_failed;
} Record;

// What earlier runs left in the draft.
typedef struct {
  classcast_Lesson lesson;
  bool *has;  // For each block of that lesson.
  uint32_t count;
} Kept;

static Record record_beside(const char *draft_path) {
  Record record = {.file = -1};
  snprintf(record.path, sizeof record.path, "%s.kept", draft_path);
  return record;
}

static bool is_intact(int draft_file, const classcast_Lesson *lesson, uint32_t block, uint32_t receipt) {
  uint8_t buffer[classcast_block_size];
  classcast_Extent extent = classcast_Lesson_extent(lesson, block).value;
  return pread(draft_file, buffer, extent.size, extent.offset) == (ssize_t)extent.size &&
         classcast_Lesson_receipt(lesson, block, (classcast_Bytes){buffer, extent.size}) == receipt;
}

// Changes neither file. A block that can't be checked isn't kept, and so is asked for again.
static Kept find_kept(const Record *record, int draft_file) {
  Kept kept = {0};
  FILE *input = fopen(record->path, "rb");
  if (!input) return kept;

  Heading heading;
  if (fread(&heading, sizeof heading, 1, input) && heading.lesson_size > 0 &&
      heading.lesson_size <= classcast_max_file_size)
    kept.lesson = (classcast_Lesson){.id = heading.lesson_id, .size = heading.lesson_size};

  uint32_t blocks = classcast_Lesson_block_count(&kept.lesson), receipt;
  kept.has = calloc(blocks, sizeof *kept.has);
  for (uint32_t block = 0; kept.has && block < blocks && fread(&receipt, sizeof receipt, 1, input); block++) {
    kept.has[block] = receipt && is_intact(draft_file, &kept.lesson, block, receipt);
    kept.count += kept.has[block];
  }

  fclose(input);
  return kept;
}

// This run doesn't need the record, so a failure is no reason to give up the lesson.
static void warn_once(Record *record) {
  if (!record->has_failed) warn("can't write %s, so a later run may not carry on", record->path);
  record->has_failed = true;
}

static void put(Record *record, const void *bytes, size_t size, off_t offset) {
  if (pwrite(record->file, bytes, size, offset) != (ssize_t)size) warn_once(record);
}

// Leaves any receipts that are there.
static void open_record(Record *record, classcast_Lesson lesson) {
  record->lesson = lesson;
  record->file = open(record->path, O_WRONLY | O_CREAT, 0666);
  if (record->file < 0) warn_once(record);
  else put(record, &(Heading){lesson.id, lesson.size}, sizeof(Heading), 0);
}

static void note_piece(Record *record, classcast_Piece piece) {
  uint32_t receipt = classcast_Lesson_receipt(&record->lesson, piece.block, piece.bytes);
  put(record, &receipt, sizeof receipt, sizeof(Heading) + (off_t)piece.block * sizeof receipt);
}

// One that this run never opened may not be there, and may not even have a valid name.
static void remove_record(Record *record) {
  bool is_open = record->file >= 0;
  if (unlink(record->path) && is_open && errno != ENOENT) err(1, "can't remove %s", record->path);
  if (is_open) close(record->file);
  record->file = -1;
}
