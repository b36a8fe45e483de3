// Loaded into the tool, this refuses to make, replace or delete the paths in $STUCK, such as ":right/a:left/d:".
// Permissions wouldn't stop root, who may be running the tests.

#define _GNU_SOURCE
#include <dlfcn.h>
#include <errno.h>
#include <limits.h>
#include <stdio.h>
#include <stdlib.h>
#include <string.h>
#include <sys/stat.h>
#include <unistd.h>

// The tool's paths are absolute, and those in $STUCK start from the folder that it runs in.
static int is_stuck(const char *path) {
    char here[PATH_MAX], listed[PATH_MAX];
    snprintf(listed, sizeof listed, ":%s:", path + strlen(getcwd(here, sizeof here)) + 1);
    return strstr(getenv("STUCK"), listed) != NULL;
}

#define UNLESS_STUCK(path, call, ...) \
    (is_stuck(path) ? (errno = EPERM, -1) : ((__typeof__(&call))dlsym(RTLD_NEXT, #call))(__VA_ARGS__))

int mkdir(const char *path, mode_t mode) { return UNLESS_STUCK(path, mkdir, path, mode); }
int rmdir(const char *path) { return UNLESS_STUCK(path, rmdir, path); }
int unlink(const char *path) { return UNLESS_STUCK(path, unlink, path); }
int rename(const char *from, const char *to) { return UNLESS_STUCK(to, rename, from, to); }

int linkat(int from_folder, const char *from, int to_folder, const char *to, int flags) {
    return UNLESS_STUCK(to, linkat, from_folder, from, to_folder, to, flags);
}
