// Stands in for the broadcast program. It reads a captioner's feed from standard input, polls once a
// video frame, and prints the captions. Each line of the feed is blank, a # comment or one of these:
//
//   NOW say SPOKEN SPEAKER en|fr TEXT
//   NOW fix ID SPEAKER en|fr TEXT
//   NOW cut ID
//   NOW name SPEAKER en|fr TEXT
//
// Times are in milliseconds, and ids count the accepted `say` lines from 1. A `name` with no text
// takes the name away. Names are only shown with --labels.
#define _POSIX_C_SOURCE 200809L
#include <ctype.h>
#include <errno.h>
#include <inttypes.h>
#include <stdio.h>
#include <stdlib.h>
#include <string.h>

#include "canadian_rules.h"
#include "pacer.h"

enum { FRAME_MS = 40 };

static long line_number = 0;

static void report(pacer_Problem problem) {
  pacer_Str message = pacer_describe(problem);
  fprintf(stderr, "line %ld: %.*s\n", line_number, (int)message.size, message.data);
}

// Reports what a push or a correction lost, and returns true if it was accepted.
static bool check(pacer_ReceiptOrProblem answer) {
  if (answer.kind == pacer_ReceiptOrProblem_failed) {
    report(answer.failed);
    return false;
  }
  if (answer.ok.is_punctuation_left_out) {
    fprintf(stderr, "line %ld: punctuation with no waiting word was left out\n", line_number);
  }
  return true;
}

static void print_caption(const pacer_Caption *caption) {
  printf("%.2f to %.2f s, %.2f s behind%s\n", caption->start_ms / 1e3, caption->end_ms / 1e3,
         caption->delay_ms / 1e3,
         caption->end_ms - caption->start_ms < caption->reading_ms ? ", catching up" : "");
  for (size_t at = 0; at < caption->lines.size; at++) {
    const pacer_Line *line = &caption->lines.data[at];
    printf("  %" PRId64 "| %.*s\n", line->speaker, (int)line->text.size, line->text.data);
  }
}

// Plays the frames from `*frame` up to `until`, or until no word is waiting.
static void play(pacer_Pacer *pacer, int64_t *frame, int64_t until) {
  for (; *frame < until && pacer_Pacer_has_waiting_words(pacer); *frame += FRAME_MS) {
    pacer_CaptionOrNoneOrProblem polled = pacer_Pacer_poll(pacer, *frame);
    if (polled.kind == pacer_CaptionOrNoneOrProblem_failed) {
      report(polled.failed);
      exit(1);
    }
    if (polled.ok.is_some) {
      print_caption(&polled.ok.value);
      pacer_drop_Caption(&polled.ok.value);
    }
  }
}

static bool is_blank(const char *rest, const char *end) { return rest + strspn(rest, " \t\r\n") == end; }

static bool read_number(char **rest, int64_t *number) {
  char *start = *rest;
  errno = 0;
  *number = strtoll(start, rest, 10);
  return *rest != start && errno == 0 && (**rest == '\0' || isspace((unsigned char)**rest));
}

static bool read_keyword(char **rest, const char *keyword) {
  char *start = *rest + strspn(*rest, " \t");
  size_t size = strcspn(start, " \t\r\n");
  if (size != strlen(keyword) || memcmp(start, keyword, size) != 0) return false;
  *rest = start + size;
  return true;
}

static bool read_word(char *rest, const char *end, pacer_Word *word) {
  if (!read_number(&rest, &word->speaker)) return false;
  if (read_keyword(&rest, "en")) word->language = pacer_Language_english;
  else if (read_keyword(&rest, "fr")) word->language = pacer_Language_french;
  else return false;
  word->text = (pacer_Bytes){.data = (const uint8_t *)rest, .size = (size_t)(end - rest)};
  return true;
}

// Only a name may end at its language. Any other line that does has been cut off.
static bool read_speech(char *rest, const char *end, pacer_Word *word) {
  return read_word(rest, end, word) && word->text.data[0] != '\r' && word->text.data[0] != '\n';
}

// Returns false, and leaves the clock alone, if the line can't be read. What the pacer refuses is
// reported, and the show goes on.
static bool apply(pacer_Pacer *pacer, int64_t *frame, char *rest, const char *end) {
  int64_t now, spoken, id;
  pacer_Word word;
  if (!read_number(&rest, &now)) return false;

  if (read_keyword(&rest, "say")) {
    if (!read_number(&rest, &spoken) || !read_speech(rest, end, &word)) return false;
    play(pacer, frame, now);
    if (check(pacer_Pacer_push(pacer, &word, spoken, now)) && *frame < now) {
      *frame = (now + FRAME_MS - 1) / FRAME_MS * FRAME_MS;
    }
  } else if (read_keyword(&rest, "fix")) {
    if (!read_number(&rest, &id) || !read_speech(rest, end, &word)) return false;
    play(pacer, frame, now);
    check(pacer_Pacer_correct(pacer, id, &word));
  } else if (read_keyword(&rest, "name")) {
    if (!read_word(rest, end, &word)) return false;
    play(pacer, frame, now);
    pacer_NothingOrProblem named = pacer_Pacer_name_speaker(pacer, &word);
    if (named.kind == pacer_NothingOrProblem_failed) report(named.failed);
  } else if (read_keyword(&rest, "cut") && read_number(&rest, &id) && is_blank(rest, end)) {
    play(pacer, frame, now);
    pacer_NothingOrProblem removed = pacer_Pacer_remove(pacer, id);
    if (removed.kind == pacer_NothingOrProblem_failed) report(removed.failed);
  } else {
    return false;
  }
  return true;
}

int main(int argc, char **argv) {
  pacer_Settings settings = pacer_default_settings();
  settings.has_labels = argc == 2 && strcmp(argv[1], "--labels") == 0;
  if (argc > 1 && !settings.has_labels) {
    fprintf(stderr, "usage: replay [--labels] < FEED\n");
    return 2;
  }

  pacer_PacerOrProblem made = pacer_Pacer_new(&settings, &canadian_english, &canadian_french);
  if (made.kind == pacer_PacerOrProblem_failed) {
    report(made.failed);
    return 1;
  }

  int status = 0;
  int64_t frame = 0;
  char *line = NULL;
  size_t capacity = 0;
  for (ssize_t size; (size = getline(&line, &capacity, stdin)) >= 0;) {
    line_number++;
    if (line[0] == '#' || is_blank(line, line + size)) continue;
    if (!apply(&made.ok, &frame, line, line + size)) {
      fprintf(stderr, "line %ld: expected say, fix, cut or name, with its fields\n", line_number);
      status = 1;
    }
  }
  if (ferror(stdin)) {
    perror("can't read the feed");
    status = 1;
  }

  play(&made.ok, &frame, INT64_MAX);
  free(line);
  pacer_drop_Pacer(&made.ok);
  return fflush(stdout) == 0 && !ferror(stdout) ? status : 1;
}
