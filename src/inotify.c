// The C side of inotify.stet.
//
// The kernel queues only 16,384 events by default, which a parallel build can make in a moment.
// So a thread moves them to a backlog as they come, even while the program is listing a tree.
// cc: -pthread
#include <errno.h>
#include <poll.h>
#include <pthread.h>
#include <stdlib.h>
#include <string.h>
#include <sys/inotify.h>
#include <sys/ioctl.h>
#include <time.h>
#include <unistd.h>
#include "stet.h"

static const uint32_t wanted = IN_OPEN | IN_ACCESS | IN_MODIFY | IN_ATTRIB | IN_CLOSE | IN_CREATE |
                               IN_DELETE | IN_MOVE | IN_MOVE_SELF | IN_ONLYDIR | IN_DONT_FOLLOW |
                               IN_EXCL_UNLINK;

typedef struct {
  char *events;
  size_t size, capacity;
  bool lost_some;
} Backlog;

static int queue = -1;
// The lock is held from each read until its events are in the backlog, which keeps them in order.
static pthread_mutex_t lock = PTHREAD_MUTEX_INITIALIZER;
static pthread_cond_t has_news = PTHREAD_COND_INITIALIZER;
static Backlog backlog;

static bool add_to_backlog(const char *events, size_t size) {
  if (backlog.size + size > backlog.capacity) {
    size_t capacity = 2 * (backlog.size + size);
    char *grown = realloc(backlog.events, capacity);
    if (!grown) return false;
    backlog.events = grown;
    backlog.capacity = capacity;
  }
  memcpy(backlog.events + backlog.size, events, size);
  backlog.size += size;
  return true;
}

// Moves what's queued now, and doesn't chase what comes meanwhile. The caller holds the lock.
static void drain_queue(void) {
  static char chunk[1 << 16];
  int left = 0;
  if (ioctl(queue, FIONREAD, &left) != 0) backlog.lost_some = true;
  while (left > 0) {
    ssize_t size = read(queue, chunk, sizeof chunk);
    if (size <= 0 || !add_to_backlog(chunk, size)) backlog.lost_some = true;
    if (size <= 0) return;
    left -= size;
  }
}

static void *keep_draining(void *unused) {
  struct pollfd readable = {.fd = queue, .events = POLLIN};
  for (;;) {
    if (poll(&readable, 1, -1) <= 0) continue;
    pthread_mutex_lock(&lock);
    drain_queue();
    pthread_mutex_unlock(&lock);
    pthread_cond_broadcast(&has_news);
  }
  return unused;
}

static StetOutcome fail_with_code(int code) {
  return fail_with_SystemFailure((SystemFailure){.message = stet_string(strerror(code)), .code = code});
}

static StetOutcome inotify_start(StetOutcome ok(void)) {
  queue = inotify_init1(IN_NONBLOCK | IN_CLOEXEC);
  if (queue < 0) return fail_with_code(errno);
  pthread_t thread;
  int code = pthread_create(&thread, NULL, keep_draining, NULL);
  return code == 0 ? ok() : fail_with_code(code);
}

static StetOutcome inotify_watch(Bytes folder, StetOutcome ok(int64_t result)) {
  Text path = stet_text((const char *)folder.data, folder.size);  // This adds the zero byte.
  int id = inotify_add_watch(queue, path.data, wanted);
  return id >= 0 ? ok(id) : fail_with_code(errno);
}

// This fails only if the kernel has ended the watch already.
static void inotify_unwatch(int64_t id) { inotify_rm_watch(queue, id); }

static void inotify_wait(uint16_t max_ms) {
  struct timespec deadline;
  clock_gettime(CLOCK_MONOTONIC, &deadline);
  deadline.tv_nsec += max_ms * 1000000L;
  deadline.tv_sec += deadline.tv_nsec / 1000000000;
  deadline.tv_nsec %= 1000000000;

  pthread_mutex_lock(&lock);
  if (backlog.size == 0) pthread_cond_clockwait(&has_news, &lock, CLOCK_MONOTONIC, &deadline);
  pthread_mutex_unlock(&lock);
}

static RecordList inotify_take_records(void) {
  pthread_mutex_lock(&lock);
  drain_queue();
  Backlog taken = backlog;
  backlog = (Backlog){0};
  pthread_mutex_unlock(&lock);

  RecordList records = {0};
  for (size_t at = 0; at < taken.size;) {
    const struct inotify_event *event = (const void *)(taken.events + at);
    Bytes name = stet_bytes(event->name, strnlen(event->name, event->len));
    stet_push(&records, (Record){.watch = event->wd, .mask = event->mask, .name = name});
    at += sizeof *event + event->len;
  }
  if (taken.lost_some) stet_push(&records, (Record){.watch = -1, .mask = IN_Q_OVERFLOW});
  free(taken.events);
  return records;
}
