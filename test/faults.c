// Preloaded by backlog.sh, to make one call fail on the thread that empties the kernel's queue.
// The build asks for that by making a file named fail-CALL, which is removed once it has happened.
#define _GNU_SOURCE
#include <dlfcn.h>
#include <errno.h>
#include <poll.h>
#include <stdarg.h>
#include <stdbool.h>
#include <stdio.h>
#include <string.h>
#include <unistd.h>

#define REAL(name) ((__typeof__(name) *)dlsym(RTLD_NEXT, #name))

static __thread bool is_draining;

static bool should_fail(const char *request, int code) {
  if (!is_draining || unlink(request) != 0) return false;
  errno = code;
  return true;
}

static bool is_inotify(int fd) {
  char path[64], target[64] = {0};
  snprintf(path, sizeof path, "/proc/self/fd/%d", fd);
  return readlink(path, target, sizeof target - 1) > 0 && strcmp(target, "anon_inode:inotify") == 0;
}

int poll(struct pollfd *fds, nfds_t count, int timeout) {
  int ready = REAL(poll)(fds, count, timeout);
  if (count == 1 && is_inotify(fds->fd)) is_draining = true;
  return ready;
}

int ioctl(int fd, unsigned long request, ...) {
  va_list rest;
  va_start(rest, request);
  void *argument = va_arg(rest, void *);
  va_end(rest);
  return should_fail("fail-ioctl", EIO) ? -1 : REAL(ioctl)(fd, request, argument);
}

// The events are taken from the queue first, so that they're really lost.
ssize_t read(int fd, void *buffer, size_t room) {
  ssize_t size = REAL(read)(fd, buffer, room);
  return should_fail("fail-read", EIO) ? -1 : size;
}

void *realloc(void *old, size_t size) {
  return should_fail("fail-realloc", ENOMEM) ? NULL : REAL(realloc)(old, size);
}
