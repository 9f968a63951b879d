/*
 * Reads generated exports with the C module, for sanitize.sh. The model checks what the module
 * answers. This looks for faults in memory that happen to leave the answers right.
 */
#include <assert.h>
#include <stdio.h>
#include <stdlib.h>
#include <string.h>

#include "slot_export.h"

#define COUNT(array) (sizeof(array) / sizeof *(array))

static const char *const records[] = {"SDH,GW,a,256,3-7-3", "SONET,GW,a,768,7,3"};

/* The empty piece stands for a zero byte. */
static const char *const pieces[] = {
    "", ",", ",,,,,,,,", "-", "-1-1-1-1", " ", "\t", "\r", "\n", "#", "\xef\xbb\xbf", "\xef\xbb",
    "9223372036854775807", "9223372036854775808",
};

static int kinds_seen[SX_NUMBER_TOO_LARGE + 1];

static int is_within(struct sx_span part, struct sx_span whole)
{
    return part.data >= whole.data && part.size <= whole.size &&
           (size_t)(part.data - whole.data) <= whole.size - part.size;
}

static void read_export(const char *name, int is_subfolder, void *folder)
{
    struct sx_reader *reader;
    struct sx_line line;
    int64_t previous = 0;
    int error = sx_open(folder, name, &reader);

    assert(!is_subfolder && error == 0);
    while ((error = sx_next(reader, &line)) == 0) {
        assert(line.number > previous && line.text.size > 0);
        assert(memchr(line.text.data, '\n', line.text.size) == NULL);
        if (line.kind == SX_SDH || line.kind == SX_SONET)
            assert(is_within(line.gateway, line.text) && is_within(line.circuit, line.text));
        previous = line.number;
        kinds_seen[line.kind] = 1;
    }
    assert(error == SX_END);
    sx_close(reader);
}

/* Puts the piece in place of the record's bytes from start to end, after some blanks. */
static void try_export(int blanks, const char *record, int start, int end, const char *piece)
{
    FILE *file = fopen("exports/a.csv", "wb");

    assert(file != NULL);
    fprintf(file, "%*s%.*s", blanks, "", start, record);
    fwrite(piece, 1, *piece == '\0' ? 1 : strlen(piece), file);
    fputs(record + end, file);
    assert(fclose(file) == 0);
    assert(sx_list("exports", read_export, "exports") == 0);
    assert(remove("exports/a.csv") == 0);
}

/* Reads a comment that ends with these bytes, after some blanks. */
static int try_comment(int blanks, const char *last)
{
    FILE *file = fopen("exports/a.csv", "wb");
    struct sx_reader *reader;
    struct sx_line line;
    int error;

    assert(file != NULL);
    fprintf(file, "#%*s%s", blanks, "", last);
    assert(fclose(file) == 0);
    assert(sx_open("exports", "a.csv", &reader) == 0);
    error = sx_next(reader, &line);
    sx_close(reader);
    assert(remove("exports/a.csv") == 0);
    return error;
}

int main(void)
{
    struct sx_reader *reader;
    size_t r, p, kind;
    int start, end, blanks;

    for (r = 0; r < COUNT(records); r++) {
        int size = (int)strlen(records[r]);

        for (p = 0; p < COUNT(pieces); p++) {
            for (start = 0; start <= size; start++)
                for (end = start; end <= size; end++)
                    try_export(0, records[r], start, end, pieces[p]);

            /* Some of these lines end just where the reader's buffer does. */
            for (blanks = 0; blanks < 300; blanks++)
                try_export(blanks, records[r], size, size, pieces[p]);
        }
    }
    for (kind = 0; kind < COUNT(kinds_seen); kind++)
        assert(kinds_seen[kind]);

    /* A character may be cut short just where the buffer ends. */
    for (blanks = 0; blanks < 300; blanks++) {
        assert(try_comment(blanks, "\xc2") == SX_END);
        assert(try_comment(blanks, "\xe2\x80") == SX_END);
        assert(try_comment(blanks, "\xe2\x80\xa8") == SX_BAD_COMMENT);
    }

    /* A failure mustn't leak the reader. */
    assert(sx_open("exports", "missing.csv", &reader) != 0);
    assert(sx_open("exports", ".", &reader) == SX_NOT_A_FILE);
    return 0;
}
