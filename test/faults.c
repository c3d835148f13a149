// Loaded into the built program, this makes the system calls of src/probe.c go wrong. The rest of
// the program doesn't use these functions. Environment variables choose the faults:
//   OPEN_ERROR    Opening a file fails with this error number.
//   OPEN_INSTEAD  This file is opened instead, as if it had taken the other's name for a moment.
//   CLAIM_INODE   An open file seems to have this inode number, on another device.
//   STAT_ERROR    Asking which file is open fails with this error number.
//   SEEK_ERROR    Asking where the holes are fails with this error number.
#define _GNU_SOURCE
#include <errno.h>
#include <fcntl.h>
#include <stdlib.h>
#include <sys/stat.h>
#include <sys/syscall.h>
#include <unistd.h>

static int fail(const char *number) {
  errno = atoi(number);
  return -1;
}

int open(const char *path, int flags, ...) {
  const char *error = getenv("OPEN_ERROR"), *other = getenv("OPEN_INSTEAD");
  if (error) return fail(error);
  return openat(AT_FDCWD, other ? other : path, flags, 0600);
}

int fstat(int descriptor, struct stat *status) {
  const char *error = getenv("STAT_ERROR"), *inode = getenv("CLAIM_INODE");
  if (error) return fail(error);
  if (fstatat(descriptor, "", status, AT_EMPTY_PATH) != 0) return -1;

  if (inode) {
    status->st_ino = strtoull(inode, NULL, 10);
    status->st_dev += 1;
  }

  return 0;
}

off_t lseek(int descriptor, off_t offset, int whence) {
  const char *error = getenv("SEEK_ERROR");
  if (error) return fail(error);
  return syscall(SYS_lseek, descriptor, offset, whence);
}

off64_t lseek64(int descriptor, off64_t offset, int whence) {
  return lseek(descriptor, offset, whence);
}
