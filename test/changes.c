/*
 * Changes an export in each way that a writer can, at each of many points in a read, for
 * changes.sh. A reader that reaches the end must have returned one whole version of the export.
 */
#define _POSIX_C_SOURCE 200809L

#include <assert.h>
#include <fcntl.h>
#include <stdio.h>
#include <string.h>
#include <sys/stat.h>
#include <unistd.h>

#include "slot_export.h"

#define LINES 2000 /* enough to fill the reader's buffer many times */
#define LINE_FORMAT "SDH,GW,%s %06d,1,1-1-1"

static const char path[] = "exports/a.csv";

enum change {
    /* These leave the open file's bytes alone, so the read has to succeed. */
    NOTHING, RENAME_OVER, MOVE_AWAY, REMOVE, CHANGE_MODE,
    /* These may make it fail. */
    OVERWRITE, OVERWRITE_IN_SAME_SECOND, WRITE_SHORTER, WRITE_LONGER, EMPTY, CUT_KEEPING_TIME,
    CHANGE_COUNT
};

static void write_version(const char *to, const char *mode, const char *version, int lines)
{
    FILE *file = fopen(to, mode);
    int n;

    assert(file != NULL);
    for (n = 0; n < lines; n++)
        fprintf(file, LINE_FORMAT "\n", version, n);
    assert(fclose(file) == 0);
}

/* Dates the export long ago, so that the test doesn't depend on how often the clock ticks. */
static void set_time(long nanoseconds)
{
    struct timespec times[2] = {{0, UTIME_OMIT}, {1000, nanoseconds}};

    assert(utimensat(AT_FDCWD, path, times, 0) == 0);
}

static void make_change(enum change change)
{
    switch (change) {
    case RENAME_OVER:
        write_version("exports/.upload", "wb", "new", LINES);
        assert(rename("exports/.upload", path) == 0);
        break;
    case MOVE_AWAY: assert(rename(path, "archived.csv") == 0); break;
    case REMOVE: assert(remove(path) == 0); break;
    case CHANGE_MODE: assert(chmod(path, 0640) == 0); break;
    case OVERWRITE: write_version(path, "r+b", "new", LINES); break;
    case OVERWRITE_IN_SAME_SECOND:
        write_version(path, "r+b", "new", LINES);
        set_time(500000000);
        break;
    case WRITE_SHORTER: write_version(path, "wb", "new", LINES / 2); break;
    case WRITE_LONGER: write_version(path, "wb", "new", LINES * 2); break;
    case EMPTY: write_version(path, "wb", "new", 0); break;
    case CUT_KEEPING_TIME:
        assert(truncate(path, 10000) == 0);
        set_time(0);
        break;
    default: break;
    }
}

static int is_old_line(struct sx_span text, int n)
{
    char expected[64];
    size_t size = (size_t)snprintf(expected, sizeof expected, LINE_FORMAT, "old", n);

    return text.size == size && memcmp(text.data, expected, size) == 0;
}

/* Makes the change after that many lines, and says whether the reader did right. */
static int try_change(enum change change, int after)
{
    struct sx_reader *reader;
    struct sx_line line;
    int count = 0, old_count = 0, error;

    write_version(path, "wb", "old", LINES);
    set_time(0);
    assert(sx_open("exports", "a.csv", &reader) == 0);
    for (;; count++) {
        if (count == after)
            make_change(change);
        if ((error = sx_next(reader, &line)) != 0)
            break;
        old_count += is_old_line(line.text, count);
    }
    sx_close(reader);

    if (error == SX_END ? count == LINES && old_count == LINES : change >= OVERWRITE)
        return 1;
    printf("change %d after line %d: read %d lines, %d of them the old version's, and then: %s\n",
           change, after, count, old_count, error == SX_END ? "the end" : sx_strerror(error));
    return 0;
}

int main(void)
{
    int change, after, is_right = 1;

    for (change = 0; change < CHANGE_COUNT; change++) {
        for (after = 1; after <= LINES; after += after < LINES - 100 ? 97 : 1) {
            if (!try_change(change, after)) {
                is_right = 0;
                break;
            }
        }
    }
    return !is_right;
}
