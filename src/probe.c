// The C side of probe.stet.
#include <errno.h>
#include <fcntl.h>
#include <stdlib.h>
#include <string.h>
#include <sys/stat.h>
#include <unistd.h>
#include "stet.h"

struct Probe {
  int descriptor;
};

static void probe_free_Probe(Probe *self) {
  close(self->descriptor);
  free(self);
}

static StetOutcome probe_Probe_open(Text file, int64_t device, int64_t inode, StetOutcome ok(Probe *result)) {
  // O_NONBLOCK keeps this from hanging if a named pipe has taken the file's name.
  int descriptor = open(file.data, O_RDONLY | O_CLOEXEC | O_NONBLOCK | O_NOCTTY);
  if (descriptor < 0) return stet_fail("%s", strerror(errno));

  // Another file's holes would hide this one's tiles.
  struct stat status;
  if (fstat(descriptor, &status) != 0 || (int64_t)status.st_dev != device || (int64_t)status.st_ino != inode) {
    close(descriptor);
    return stet_fail("the path leads to another file");
  }

  Probe *probe = malloc(sizeof *probe);
  if (!probe) abort();
  probe->descriptor = descriptor;
  return ok(probe);
}

static StetOutcome probe_Probe_next_data(Probe *self, int64_t from, StetOutcome ok(ExtentOrNone result)) {
  off_t start = lseek(self->descriptor, from, SEEK_DATA);
  if (start < 0 && errno == ENXIO) return ok((ExtentOrNone){.is_some = false});
  if (start < 0) return stet_fail("%s", strerror(errno));

  off_t end = lseek(self->descriptor, start, SEEK_HOLE);
  if (end < 0) return stet_fail("%s", strerror(errno));
  return ok((ExtentOrNone){.is_some = true, .value = {.start = start, .end = end}});
}

static void probe_Probe_prefetch(Probe *self, int64_t at, int64_t size) {
  // This is only advice, so a failure changes no result.
  (void)posix_fadvise(self->descriptor, at, size, POSIX_FADV_WILLNEED);
}
