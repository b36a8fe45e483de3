// Loaded into the tool, this disturbs its calls. Permissions wouldn't stop root, who may be running the tests.
//
// $FAULT is a kind, a number N and any text, as in "kill 3 /left". It strikes the Nth call whose name and path,
// as in "unlink /a/left/b", hold that text, and says "[fault]" on standard error. The kinds are:
//   kill   The tool is killed just before the call.
//   pause  The tool is stopped just before the call, until it's sent SIGCONT.
//   fail   The call does nothing, and fails.
//   break  So does every such call from then on.
//   lie    The call does its work, and then says that it failed, as one to a network disk can.
//
// $FAULT can also be "stuck" and some paths, as in "stuck :right/a:left/d:". Those can't be made, replaced or deleted.

#define _GNU_SOURCE
#include <dlfcn.h>
#include <dirent.h>
#include <errno.h>
#include <fcntl.h>
#include <limits.h>
#include <signal.h>
#include <stdarg.h>
#include <stdio.h>
#include <stdlib.h>
#include <string.h>
#include <sys/file.h>
#include <sys/stat.h>
#include <sys/xattr.h>
#include <unistd.h>

#define REAL(call) ((__typeof__(&call))dlsym(RTLD_NEXT, #call))

enum fate { WORKS, FAILS, LIES, REFUSED };

// The tool's paths are absolute, and those that are stuck start from the folder that it runs in.
static int is_stuck(const char *name, const char *path, const char *stuck) {
    char word[PATH_MAX], here[PATH_MAX];
    snprintf(word, sizeof word, " %s ", name);
    if (!strstr(" mkdir rmdir unlink rename linkat ", word)) return 0;
    snprintf(word, sizeof word, ":%s:", path + strlen(getcwd(here, sizeof here)) + 1);
    return strstr(stuck, word) != NULL;
}

static enum fate fate_of(const char *name, const char *path) {
    const char *fault = getenv("FAULT");
    if (!strncmp(fault, "stuck ", 6)) return is_stuck(name, path, fault) ? REFUSED : WORKS;

    static int count;
    char kind[8], text[PATH_MAX] = "", call[PATH_MAX + 32];
    int at;
    sscanf(fault, "%7s %d %[^\n]", kind, &at, text);
    snprintf(call, sizeof call, "%s %s", name, path);
    if (!strstr(call, text) || ++count < at) return WORKS;
    if (count > at) return strcmp(kind, "break") ? WORKS : FAILS;

    REAL(write)(STDERR_FILENO, "[fault]\n", 8);
    if (!strcmp(kind, "kill")) raise(SIGKILL);
    if (!strcmp(kind, "pause")) return raise(SIGSTOP), WORKS;
    return strcmp(kind, "lie") ? FAILS : LIES;
}

#define DISTURB(failure, call, path, ...)                                     \
    enum fate fate = fate_of(#call, path);                                    \
    if (fate == LIES) REAL(call)(__VA_ARGS__);                                \
    return fate == WORKS ? REAL(call)(__VA_ARGS__) : (errno = fate == REFUSED ? EPERM : EIO, failure)

DIR *opendir(const char *path) { DISTURB(NULL, opendir, path, path); }
int mkdir(const char *path, mode_t mode) { DISTURB(-1, mkdir, path, path, mode); }
int rmdir(const char *path) { DISTURB(-1, rmdir, path, path); }
int unlink(const char *path) { DISTURB(-1, unlink, path, path); }
int unlinkat(int folder, const char *path, int flags) { DISTURB(-1, unlinkat, path, folder, path, flags); }
int rename(const char *from, const char *to) { DISTURB(-1, rename, to, from, to); }
int fsync(int file) { DISTURB(-1, fsync, "", file); }
int fchmod(int file, mode_t mode) { DISTURB(-1, fchmod, "", file, mode); }
int fchown(int file, uid_t owner, gid_t group) { DISTURB(-1, fchown, "", file, owner, group); }
int fremovexattr(int file, const char *name) { DISTURB(-1, fremovexattr, "", file, name); }

int fsetxattr(int file, const char *name, const void *value, size_t size, int flags) {
    DISTURB(-1, fsetxattr, "", file, name, value, size, flags);
}

ssize_t getxattr(const char *path, const char *name, void *value, size_t size) {
    DISTURB(-1, getxattr, path, path, name, value, size);
}

int linkat(int from_folder, const char *from, int to_folder, const char *to, int flags) {
    DISTURB(-1, linkat, to, from_folder, from, to_folder, to, flags);
}

// This fails as it does on a disk that has no locks.
int flock(int file, int operation) {
    return fate_of("flock", "") == WORKS ? REAL(flock)(file, operation) : (errno = ENOLCK, -1);
}

// Reading a file and printing are left alone.
int open64(const char *path, int flags, ...) {
    if ((flags & O_ACCMODE) == O_RDONLY) return REAL(open64)(path, flags);
    va_list rest;
    va_start(rest, flags);
    mode_t mode = flags & O_CREAT ? va_arg(rest, mode_t) : 0;
    va_end(rest);
    DISTURB(-1, open64, path, path, flags, mode);
}

ssize_t write(int file, const void *bytes, size_t size) {
    if (file <= STDERR_FILENO) return REAL(write)(file, bytes, size);
    DISTURB(-1, write, "", file, bytes, size);
}
