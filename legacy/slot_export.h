/*
 * Reads the slot exports that element managers write. An export has one record on each line:
 *
 *     SDH,gateway,circuit,VC-4,K-L-M
 *     SONET,gateway,circuit,STS-1,VT group,VT2
 *
 * Blank lines, lines that begin with # and the blanks around a field are ignored. This module
 * checks only a record's form. Whether its names and numbers make sense is up to the caller.
 *
 * It has no global state, but a reader must be used by one thread at a time.
 */
#ifndef SLOT_EXPORT_H
#define SLOT_EXPORT_H

#include <stddef.h>
#include <stdint.h>

/* Bytes in a reader's buffer. They may include zero bytes, and don't end with one. */
struct sx_span {
    const char *data;
    size_t size;
};

enum sx_kind {
    SX_SDH,   /* numbers has the VC-4, K, L and M */
    SX_SONET, /* numbers has the STS-1, the VT group and the VT2 */
    SX_UNKNOWN_NETWORK,
    SX_BAD_SDH_FIELDS,
    SX_BAD_SONET_FIELDS,
    SX_NUMBER_TOO_LARGE
};

struct sx_line {
    int64_t number; /* counted from 1 */
    struct sx_span text;
    enum sx_kind kind;

    /* These are set only for SX_SDH and SX_SONET. */
    struct sx_span gateway;
    struct sx_span circuit;
    int64_t numbers[4];
};

typedef void sx_visitor(const char *name, int is_subfolder, void *context);

/*
 * Calls visit with each name in folder that doesn't begin with a dot, in no set order. All but the
 * subfolders are exports. Returns 0, or an error for sx_strerror.
 */
int sx_list(const char *folder, sx_visitor *visit, void *context);

struct sx_reader;

/* Opens the export called name in folder. Returns 0, or an error for sx_strerror. */
int sx_open(const char *folder, const char *name, struct sx_reader **reader);

/*
 * Reads the next line that's neither blank nor a comment. Its spans last until the next call.
 * Returns 0, SX_END if there are no more, or an error for sx_strerror. If the export was written to
 * while it was open, it ends with SX_CHANGED, and the lines before that can't be trusted. An
 * export of zero bytes ends with SX_EMPTY, since that's what a failed drop leaves.
 *
 * It returns SX_BAD_COMMENT, and sets the line's number, for a comment that has U+2028, U+2029 or a
 * control character other than a tab. The writer may have meant that to end the line. The caller
 * words this error itself, and sx_strerror doesn't know it.
 */
int sx_next(struct sx_reader *reader, struct sx_line *line);

void sx_close(struct sx_reader *reader);

#define SX_END (-1)
#define SX_NOT_A_FILE (-2)
#define SX_CHANGED (-3)
#define SX_EMPTY (-4)
#define SX_BAD_COMMENT (-5)

const char *sx_strerror(int error);

#endif
