#define _POSIX_C_SOURCE 200809L

#include "slot_export.h"

#include <dirent.h>
#include <errno.h>
#include <fcntl.h>
#include <stdio.h>
#include <stdlib.h>
#include <string.h>
#include <sys/stat.h>
#include <unistd.h>

#define SDH_FIELDS 5
#define SONET_FIELDS 6
#define FIRST_NUMBER_FIELD 3

#ifdef __APPLE__
#define MODIFIED_NANOSECONDS(status) ((status).st_mtimensec)
#else
#define MODIFIED_NANOSECONDS(status) ((status).st_mtim.tv_nsec)
#endif

struct sx_reader {
    FILE *file;
    struct stat when_opened;
    int64_t line_number;
    char *buffer;
    size_t capacity;
};

static int is_blank(char c)
{
    return c == ' ' || c == '\t';
}

static struct sx_span trim(struct sx_span span)
{
    while (span.size > 0 && is_blank(span.data[0])) {
        span.data++;
        span.size--;
    }
    while (span.size > 0 && is_blank(span.data[span.size - 1]))
        span.size--;
    return span;
}

static int is_word(struct sx_span span, const char *word)
{
    return span.size == strlen(word) && memcmp(span.data, word, span.size) == 0;
}

/* Returns how many parts the span has, and stores the first few, trimmed, as far as there's room. */
static size_t split(struct sx_span span, char separator, struct sx_span *parts, size_t room)
{
    size_t count = 0, start = 0, at;

    for (at = 0; at <= span.size; at++) {
        if (at < span.size && span.data[at] != separator)
            continue;
        if (count < room) {
            parts[count].data = span.data + start;
            parts[count].size = at - start;
            parts[count] = trim(parts[count]);
        }
        count++;
        start = at + 1;
    }
    return count;
}

static int is_digits(struct sx_span span)
{
    size_t at;

    for (at = 0; at < span.size; at++)
        if (span.data[at] < '0' || span.data[at] > '9')
            return 0;
    return span.size > 0;
}

/* Returns 0 if the number doesn't fit, since wrapping could bring it into a slot's range. */
static int to_number(struct sx_span digits, int64_t *number)
{
    size_t at;

    *number = 0;
    for (at = 0; at < digits.size; at++) {
        int digit = digits.data[at] - '0';

        if (*number > (INT64_MAX - digit) / 10)
            return 0;
        *number = *number * 10 + digit;
    }
    return 1;
}

/* Fills in the line's names and numbers from its text, and returns its kind. */
static enum sx_kind parse(struct sx_line *line)
{
    struct sx_span fields[SONET_FIELDS], digits[4];
    size_t field_count = split(line->text, ',', fields, SONET_FIELDS), number_count, i;
    int is_sdh = is_word(fields[0], "SDH");

    if (is_sdh) {
        if (field_count != SDH_FIELDS || split(fields[SDH_FIELDS - 1], '-', digits + 1, 3) != 3)
            return SX_BAD_SDH_FIELDS;
        digits[0] = fields[FIRST_NUMBER_FIELD];
        number_count = 4;
    } else if (is_word(fields[0], "SONET")) {
        if (field_count != SONET_FIELDS)
            return SX_BAD_SONET_FIELDS;
        number_count = 3;
        memcpy(digits, fields + FIRST_NUMBER_FIELD, number_count * sizeof *digits);
    } else {
        return SX_UNKNOWN_NETWORK;
    }

    for (i = 0; i < number_count; i++) {
        if (!is_digits(digits[i]))
            return is_sdh ? SX_BAD_SDH_FIELDS : SX_BAD_SONET_FIELDS;
        if (!to_number(digits[i], &line->numbers[i]))
            return SX_NUMBER_TOO_LARGE;
    }
    line->gateway = fields[1];
    line->circuit = fields[2];
    return is_sdh ? SX_SDH : SX_SONET;
}

static int grow(struct sx_reader *reader)
{
    size_t capacity = reader->capacity == 0 ? 128 : 2 * reader->capacity;
    char *buffer = capacity > reader->capacity ? realloc(reader->buffer, capacity) : NULL;

    if (buffer == NULL)
        return ENOMEM;
    reader->buffer = buffer;
    reader->capacity = capacity;
    return 0;
}

/*
 * Returns SX_END unless the file was written to after it was opened, since what was read could then
 * be parts of two versions. This ignores st_ctime, which also moves when a file is renamed over it.
 */
static int end_if_unchanged(const struct sx_reader *reader)
{
    struct stat now;

    if (fstat(fileno(reader->file), &now) != 0)
        return errno;
    if (now.st_size != reader->when_opened.st_size || now.st_mtime != reader->when_opened.st_mtime ||
        MODIFIED_NANOSECONDS(now) != MODIFIED_NANOSECONDS(reader->when_opened))
        return SX_CHANGED;
    return SX_END;
}

/* A lone CR ends a line too. Otherwise a comment could swallow the records that follow it. */
static int read_line(struct sx_reader *reader, struct sx_span *text)
{
    size_t size = 0;
    int c, error;

    while ((c = getc_unlocked(reader->file)) != EOF && c != '\n' && c != '\r') {
        if (size == reader->capacity && (error = grow(reader)) != 0)
            return error;
        reader->buffer[size++] = (char)c;
    }
    if (c == '\r') {
        int next = getc_unlocked(reader->file);

        if (next != '\n' && next != EOF)
            ungetc(next, reader->file);
    }
    if (ferror(reader->file))
        return errno != 0 ? errno : EIO;
    if (c == EOF && size == 0) {
        error = end_if_unchanged(reader);
        return error == SX_END && reader->line_number == 0 ? SX_EMPTY : error;
    }

    reader->line_number++;
    text->data = reader->buffer;
    text->size = size;
    if (reader->line_number == 1 && size >= 3 && memcmp(text->data, "\xef\xbb\xbf", 3) == 0) {
        text->data += 3; /* a byte-order mark */
        text->size -= 3;
    }
    return 0;
}

/*
 * Looks for each character's bytes in UTF-8, since the rest of the comment needn't be UTF-8. This
 * has to agree with is_bad_comment in src/syntax.stet, which checks the comments in orders.
 */
static int is_bad_comment(struct sx_span comment)
{
    const unsigned char *at = (const unsigned char *)comment.data, *end = at + comment.size;

    for (; at < end; at++) {
        if ((at[0] < 0x20 && at[0] != '\t') || at[0] == 0x7f)
            return 1;
        if (end - at >= 2 && at[0] == 0xc2 && at[1] >= 0x80 && at[1] <= 0x9f)
            return 1; /* U+0080 to U+009F */
        if (end - at >= 3 && at[0] == 0xe2 && at[1] == 0x80 && (at[2] == 0xa8 || at[2] == 0xa9))
            return 1; /* U+2028 and U+2029 */
    }
    return 0;
}

int sx_next(struct sx_reader *reader, struct sx_line *line)
{
    for (;;) {
        int error = read_line(reader, &line->text);

        if (error != 0)
            return error;
        line->number = reader->line_number;
        line->text = trim(line->text);
        if (line->text.size > 0 && line->text.data[0] != '#')
            break;
        if (is_bad_comment(line->text))
            return SX_BAD_COMMENT;
    }

    line->kind = parse(line);
    return 0;
}

int sx_list(const char *folder, sx_visitor *visit, void *context)
{
    DIR *listing = opendir(folder);
    struct dirent *entry;
    struct stat status;
    int error;

    if (listing == NULL)
        return errno;
    for (errno = 0; (entry = readdir(listing)) != NULL; errno = 0) {
        if (entry->d_name[0] == '.')
            continue;
        if (fstatat(dirfd(listing), entry->d_name, &status, AT_SYMLINK_NOFOLLOW) != 0)
            break;
        visit(entry->d_name, S_ISDIR(status.st_mode), context);
    }
    error = errno;
    closedir(listing);
    return error;
}

/* Opens only a plain file. A link could lead out of the folder, and a pipe could block forever. */
static int open_plain_file(const char *folder, const char *name, struct sx_reader *reader)
{
    int folder_fd, fd, error;

    folder_fd = open(folder, O_RDONLY | O_DIRECTORY);
    if (folder_fd < 0)
        return errno;
    fd = openat(folder_fd, name, O_RDONLY | O_NOFOLLOW | O_NONBLOCK);
    error = errno;
    close(folder_fd);
    if (fd < 0)
        return error == ELOOP ? SX_NOT_A_FILE : error;

    if (fstat(fd, &reader->when_opened) != 0)
        error = errno;
    else if (!S_ISREG(reader->when_opened.st_mode))
        error = SX_NOT_A_FILE;
    else if ((reader->file = fdopen(fd, "rb")) == NULL)
        error = errno;
    else
        return 0;
    close(fd);
    return error;
}

int sx_open(const char *folder, const char *name, struct sx_reader **reader)
{
    struct sx_reader *opened = calloc(1, sizeof *opened);
    int error;

    if (opened == NULL)
        return ENOMEM;
    error = open_plain_file(folder, name, opened);
    if (error != 0) {
        free(opened);
        return error;
    }
    *reader = opened;
    return 0;
}

void sx_close(struct sx_reader *reader)
{
    fclose(reader->file);
    free(reader->buffer);
    free(reader);
}

const char *sx_strerror(int error)
{
    switch (error) {
    case SX_NOT_A_FILE: return "Not a plain file";
    case SX_CHANGED: return "Changed while it was read";
    case SX_EMPTY: return "The file is empty";
    default: return strerror(error);
    }
}
