// The C side of confinement.stet.
// cc: -D_GNU_SOURCE
#include "stet.h"
#include <errno.h>
#include <fcntl.h>
#include <linux/filter.h>
#include <linux/landlock.h>
#include <linux/seccomp.h>
#include <string.h>
#include <sys/prctl.h>
#include <sys/stat.h>
#include <sys/syscall.h>
#include <unistd.h>

// These are newer than some systems' headers.
#define ACCESS_TRUNCATE (1ULL << 14)
#define SCOPE_SIGNAL (1ULL << 1)
enum { CALL_FCHMODAT2 = 452, CALL_SETXATTRAT = 463, CALL_REMOVEXATTRAT = 466 };
struct ruleset { uint64_t files, network, scoped; };

#define READ_FILE (LANDLOCK_ACCESS_FS_READ_FILE | LANDLOCK_ACCESS_FS_EXECUTE)
#define USE_FILE (READ_FILE | LANDLOCK_ACCESS_FS_WRITE_FILE | ACCESS_TRUNCATE)
// Every right up to truncation, except listing a folder, which is allowed everywhere.
#define USE_FOLDER ((ACCESS_TRUNCATE * 2 - 1) & ~LANDLOCK_ACCESS_FS_READ_DIR)

static int64_t confinement_landlock_version(void) {
  long version = syscall(SYS_landlock_create_ruleset, NULL, 0, LANDLOCK_CREATE_RULESET_VERSION);
  return version < 0 ? 0 : version;
}

static StetOutcome confinement_lower_memory_priority(StetOutcome ok(void)) {
  int file = open("/proc/self/oom_score_adj", O_WRONLY | O_CLOEXEC);
  bool is_written = file >= 0 && write(file, "1000", 4) == 4;
  int error = errno;
  if (file >= 0) close(file);
  return is_written ? ok() : stet_fail("oom_score_adj: %s", strerror(error));
}

// A path that can't be given a rule stays forbidden, which is the safe way to fail.
static void allow(int ruleset, BytesList paths, uint64_t rights) {
  for (size_t i = 0; i < paths.size; i++) {
    Text path = stet_text((const char *)paths.data[i].data, paths.data[i].size);
    int file = open(path.data, O_PATH | O_NOFOLLOW | O_CLOEXEC);
    if (file < 0) continue;
    struct stat details;
    if (fstat(file, &details) == 0 && !S_ISLNK(details.st_mode)) {
      struct landlock_path_beneath_attr rule = {
        .allowed_access = S_ISDIR(details.st_mode) ? rights : rights & USE_FILE,
        .parent_fd = file,
      };
      syscall(SYS_landlock_add_rule, ruleset, LANDLOCK_RULE_PATH_BENEATH, &rule, 0);
    }
    close(file);
  }
}

// Landlock doesn't cover metadata, and seccomp can't see paths, so these calls do nothing anywhere.
// They seem to succeed, or a plain copy of a file would fail.
#define SKIP(call) \
  BPF_JUMP(BPF_JMP | BPF_JEQ | BPF_K, call, 0, 1), BPF_STMT(BPF_RET | BPF_K, SECCOMP_RET_ERRNO | 0)

static int skip_metadata_changes(void) {
  struct sock_filter filter[] = {
    BPF_STMT(BPF_LD | BPF_W | BPF_ABS, offsetof(struct seccomp_data, nr)),
#ifdef SYS_chmod
    SKIP(SYS_chmod), SKIP(SYS_chown), SKIP(SYS_lchown),
    SKIP(SYS_utime), SKIP(SYS_utimes), SKIP(SYS_futimesat),
#endif
    SKIP(SYS_fchmod), SKIP(SYS_fchmodat), SKIP(CALL_FCHMODAT2),
    SKIP(SYS_fchown), SKIP(SYS_fchownat), SKIP(SYS_utimensat),
    SKIP(SYS_setxattr), SKIP(SYS_lsetxattr), SKIP(SYS_fsetxattr), SKIP(CALL_SETXATTRAT),
    SKIP(SYS_removexattr), SKIP(SYS_lremovexattr), SKIP(SYS_fremovexattr), SKIP(CALL_REMOVEXATTRAT),
    BPF_STMT(BPF_RET | BPF_K, SECCOMP_RET_ALLOW),
  };
  struct sock_fprog program = {sizeof filter / sizeof filter[0], filter};
  return prctl(PR_SET_SECCOMP, SECCOMP_MODE_FILTER, &program);
}

static StetOutcome confinement_restrict(BytesList readable, BytesList writable, StetOutcome ok(void)) {
  struct ruleset rules = {.files = USE_FOLDER};
  if (confinement_landlock_version() >= 6) rules.scoped = SCOPE_SIGNAL;
  int ruleset = syscall(SYS_landlock_create_ruleset, &rules, sizeof rules, 0);
  if (ruleset < 0) return stet_fail("Landlock: %s", strerror(errno));

  allow(ruleset, readable, READ_FILE);
  allow(ruleset, writable, USE_FOLDER);
  bool is_restricted = prctl(PR_SET_NO_NEW_PRIVS, 1, 0, 0, 0) == 0
    && syscall(SYS_landlock_restrict_self, ruleset, 0) == 0
    && skip_metadata_changes() == 0;
  int error = errno;
  close(ruleset);
  return is_restricted ? ok() : stet_fail("Landlock: %s", strerror(error));
}
