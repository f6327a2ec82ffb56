// The C side of holes.stet.
// cc: -D_GNU_SOURCE
#include "stet.h"
#include <errno.h>
#include <fcntl.h>
#include <string.h>
#include <unistd.h>

static StetOutcome holes_next_data(Bytes path, int64_t from, StetOutcome ok(ExtentOrNone result)) {
  Text name = stet_text((const char *)path.data, path.size);
  int file = open(name.data, O_RDONLY | O_NOFOLLOW | O_NONBLOCK | O_CLOEXEC);
  if (file < 0) return stet_fail("%s", strerror(errno));

  off_t start = lseek(file, from, SEEK_DATA);
  off_t end = start < 0 ? -1 : lseek(file, start, SEEK_HOLE);
  int error = errno;
  close(file);

  if (end < 0 && error != ENXIO) return stet_fail("%s", strerror(error));
  // A file that's being rewritten can lose its data between the two calls.
  if (end == start && start >= 0) return stet_fail("it changed while it was being read");
  return ok((ExtentOrNone){end >= 0, {start, end}});
}
