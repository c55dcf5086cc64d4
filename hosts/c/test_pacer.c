// Tests what only shows from C: how values and refusals cross over, who owns what, and size.
#include <stdio.h>
#include <stdlib.h>
#include <string.h>

#include "canadian_rules.h"
#include "pacer.h"

#define EXPECT(condition) \
  ((condition) ? (void)0 : (fprintf(stderr, "line %d: failed: %s\n", __LINE__, #condition), exit(1)))

static pacer_Word french(const char *text, int64_t speaker) {
  return (pacer_Word){
    .text = {(const uint8_t *)text, strlen(text)}, .language = pacer_Language_french, .speaker = speaker};
}

static pacer_ReceiptOrProblem say(pacer_Pacer *pacer, const char *text, int64_t speaker, int64_t now) {
  pacer_Word word = french(text, speaker);
  return pacer_Pacer_push(pacer, &word, now, now);
}

static pacer_Pacer new_pacer(pacer_Settings settings, const pacer_Rules *french_rules) {
  pacer_PacerOrProblem made = pacer_Pacer_new(&settings, &canadian_english, french_rules);
  EXPECT(made.kind == pacer_PacerOrProblem_ok);
  return made.ok;
}

// Every caption begins a turn.
static pacer_Settings labeled_settings(void) {
  pacer_Settings settings = pacer_default_settings();
  settings.has_labels = true;
  settings.turn_gap_ms = 0;
  return settings;
}

static pacer_Caption next_caption(pacer_Pacer *pacer, int64_t now) {
  pacer_CaptionOrNoneOrProblem polled = pacer_Pacer_poll(pacer, now);
  EXPECT(polled.kind == pacer_CaptionOrNoneOrProblem_ok && polled.ok.is_some);
  return polled.ok.value;
}

static bool reads(const pacer_Line *line, const char *text) {
  return line->text.size == strlen(text) && memcmp(line->text.data, text, line->text.size) == 0;
}

static void test_a_caption_outlives_corrections_and_its_pacer(void) {
  pacer_Pacer pacer = new_pacer(pacer_default_settings(), &canadian_french);
  pacer_ReceiptOrProblem pushed = say(&pacer, "Pret", 4, 100);
  EXPECT(pushed.kind == pacer_ReceiptOrProblem_ok && pushed.ok.id == 1 && !pushed.ok.is_punctuation_left_out);
  EXPECT(say(&pacer, "«Oui»", 5, 200).kind == pacer_ReceiptOrProblem_ok);
  pacer_Word mended = french("Prêt?", 4), too_late = french("Non", 4);
  EXPECT(pacer_Pacer_correct(&pacer, 1, &mended).kind == pacer_ReceiptOrProblem_ok);
  EXPECT(pacer_Pacer_delay_ms(&pacer) == 100);

  pacer_Caption caption = next_caption(&pacer, 1200);
  pacer_ReceiptOrProblem refused = pacer_Pacer_correct(&pacer, 1, &too_late);
  EXPECT(refused.kind == pacer_ReceiptOrProblem_failed && refused.failed == pacer_Problem_already_released);
  pacer_drop_Pacer(&pacer);

  EXPECT(caption.lines.size == 2);
  EXPECT(reads(&caption.lines.data[0], "Prêt?") && caption.lines.data[0].speaker == 4);
  EXPECT(reads(&caption.lines.data[1], "« Oui »") && caption.lines.data[1].speaker == 5);
  EXPECT(caption.start_ms == 1200 && caption.end_ms == 2700 && caption.delay_ms == 1100);
  EXPECT(caption.reading_ms == 1500 && caption.last_id == 2);
  pacer_drop_Caption(&caption);
}

static void test_buffers_can_be_reused_and_rules_left_zero(void) {
  char marks[] = "!", text[] = "Oui !";
  pacer_Rules rules = {.closing_marks = {marks, 1, 0}};
  pacer_Pacer pacer = new_pacer(pacer_default_settings(), &rules);
  rules.closing_marks.size = 0;
  marks[0] = 'i';
  EXPECT(say(&pacer, text, 1, 0).kind == pacer_ReceiptOrProblem_ok);
  memset(text, 'x', strlen(text));

  pacer_Caption caption = next_caption(&pacer, 1000);
  EXPECT(caption.lines.size == 1 && reads(&caption.lines.data[0], "Oui!"));
  pacer_drop_Caption(&caption);
  pacer_drop_Pacer(&pacer);
}

static void test_bad_input_is_refused_and_stops_nothing(void) {
  pacer_Settings zeros = {0};
  pacer_PacerOrProblem made = pacer_Pacer_new(&zeros, &canadian_english, &canadian_french);
  EXPECT(made.kind == pacer_PacerOrProblem_failed && made.failed == pacer_Problem_bad_line_width);

  pacer_Pacer pacer = new_pacer(pacer_default_settings(), &canadian_french);
  pacer_ReceiptOrProblem latin1 = say(&pacer, "\xe9t\xe9", 1, 0);
  EXPECT(latin1.kind == pacer_ReceiptOrProblem_failed && latin1.failed == pacer_Problem_bad_text);
  pacer_Word nothing = {0};
  pacer_ReceiptOrProblem blank = pacer_Pacer_push(&pacer, &nothing, 0, 0);
  EXPECT(blank.kind == pacer_ReceiptOrProblem_failed && blank.failed == pacer_Problem_blank);
  pacer_CaptionOrNoneOrProblem polled = pacer_Pacer_poll(&pacer, INT64_MIN);
  EXPECT(polled.kind == pacer_CaptionOrNoneOrProblem_failed && polled.failed == pacer_Problem_bad_time);
  EXPECT(!pacer_Pacer_has_waiting_words(&pacer));
  pacer_drop_Pacer(&pacer);
}

static void test_a_bad_language_tag_is_refused(void) {
  pacer_Pacer pacer = new_pacer(pacer_default_settings(), &canadian_french);
  pacer_Word good = {.text = {(const uint8_t *)"hi", 2}, .language = pacer_Language_english}, bad = good;
  bad.language = 7;
  pacer_ReceiptOrProblem refused = pacer_Pacer_push(&pacer, &bad, 0, 0);
  EXPECT(refused.kind == pacer_ReceiptOrProblem_failed && refused.failed == pacer_Problem_bad_language);
  pacer_ReceiptOrProblem pushed = pacer_Pacer_push(&pacer, &good, 100, 100);
  EXPECT(pushed.kind == pacer_ReceiptOrProblem_ok && pushed.ok.id == 1);
  refused = pacer_Pacer_correct(&pacer, 1, &bad);
  EXPECT(refused.kind == pacer_ReceiptOrProblem_failed && refused.failed == pacer_Problem_bad_language);

  pacer_Caption caption = next_caption(&pacer, 1100);
  EXPECT(caption.lines.size == 1 && reads(&caption.lines.data[0], "hi"));
  pacer_drop_Caption(&caption);
  pacer_drop_Pacer(&pacer);
}

#define DRAW(choices) (choices)[(size_t)rand() % (sizeof(choices) / sizeof(choices)[0])]

static void test_no_text_or_tag_stops_the_program(pacer_Settings settings) {
  const int64_t tags[] = {-1, 2, 7, 255, 256, 257, INT64_C(1) << 32, INT64_MIN, INT64_MAX};
  const int64_t languages[] = {pacer_Language_english, pacer_Language_french};
  const char *pieces[] = {"l", "é", "5", " ", ".", ",", "'", "’", "\"", "«", "»", "%", "$", "—", "👩",
                          "\u00a0", "\u0301", "\u0600", "\u200d", "\ufe0f", "\ufff9"};
  pacer_Pacer pacer = new_pacer(settings, &canadian_french);
  for (int64_t now = 0, last_id = 0; now < 50000000; now += rand() % 2000) {
    char text[64] = "";
    for (int left = rand() % 8; left > 0; left--) strcat(text, DRAW(pieces));
    size_t size = strlen(text);
    if (size > 0 && rand() % 8 == 0) text[(size_t)rand() % size] = (char)rand();

    bool has_bad_tag = rand() % 4 == 0;
    pacer_Word word = {
      .text = {(const uint8_t *)text, size}, .language = has_bad_tag ? DRAW(tags) : DRAW(languages)};
    if (settings.has_labels) {
      word.speaker = rand() % 2;
      pacer_NothingOrProblem named = pacer_Pacer_name_speaker(&pacer, &word);
      EXPECT(named.kind == pacer_NothingOrProblem_failed || !has_bad_tag);
    }

    pacer_CaptionOrNoneOrProblem polled = pacer_Pacer_poll(&pacer, now);
    EXPECT(polled.kind == pacer_CaptionOrNoneOrProblem_ok);
    pacer_drop_CaptionOrNone(&polled.ok);

    pacer_ReceiptOrProblem answer = rand() % 4 == 0 ? pacer_Pacer_correct(&pacer, last_id, &word)
                                                    : pacer_Pacer_push(&pacer, &word, now, now);
    if (answer.kind == pacer_ReceiptOrProblem_failed) continue;
    EXPECT(!has_bad_tag);
    last_id = answer.ok.id;
  }
  pacer_drop_Pacer(&pacer);
}

// Pushes `text` many times before the first poll, and checks that every byte of it comes out.
static void expect_backlog_drains(int64_t line_width, const char *text, size_t times) {
  pacer_Settings settings = pacer_default_settings();
  settings.line_width = line_width;
  pacer_Pacer pacer = new_pacer(settings, &canadian_french);
  for (size_t done = 0; done < times; done++) EXPECT(say(&pacer, text, 1, 0).kind == pacer_ReceiptOrProblem_ok);

  size_t size = strlen(text), shown = 0;
  for (int64_t now = settings.pause_ms; pacer_Pacer_has_waiting_words(&pacer);) {
    pacer_Caption caption = next_caption(&pacer, now);
    EXPECT(caption.end_ms - caption.start_ms >= settings.min_display_ms);
    for (size_t row = 0; row < caption.lines.size; row++) {
      pacer_Text line = caption.lines.data[row].text;
      EXPECT((int64_t)line.size <= line_width);
      for (size_t at = 0; at < line.size; at++) {
        if (line.data[at] != ' ') EXPECT(line.data[at] == text[shown++ % size]);
      }
    }
    now = caption.end_ms;
    pacer_drop_Caption(&caption);
  }

  EXPECT(shown == size * times);
  pacer_drop_Pacer(&pacer);
}

static void test_the_largest_inputs(void) {
  expect_backlog_drains(32, "briefing", 250000);  // About a day of speech.
  expect_backlog_drains(255, "a", 5000);          // The most ways to break a caption.
  expect_backlog_drains(32, "000", 50000);        // One number, with no clean break.
  expect_backlog_drains(255, "(", 2000);          // Opening marks that never reach a word.

  enum { HUGE_SIZE = 200000 };
  static char huge_word[HUGE_SIZE + 1];
  memset(huge_word, 'x', HUGE_SIZE);
  expect_backlog_drains(32, huge_word, 2);
  expect_backlog_drains(255, huge_word + HUGE_SIZE - 5000, 1);
}

static void test_each_of_a_day_of_speakers_has_their_label(void) {
  enum { SPEAKERS = 250000 };
  pacer_Pacer pacer = new_pacer(labeled_settings(), &canadian_french);
  char text[64];
  for (int speaker = 0; speaker < SPEAKERS; speaker++) {
    snprintf(text, sizeof text, "Côté %d", speaker);
    pacer_Word name = french(text, speaker);
    EXPECT(pacer_Pacer_name_speaker(&pacer, &name).kind == pacer_NothingOrProblem_ok);
    EXPECT(say(&pacer, "Oui.", speaker, 0).kind == pacer_ReceiptOrProblem_ok);
  }

  int shown = 0;
  for (int64_t now = 1000; pacer_Pacer_has_waiting_words(&pacer);) {
    pacer_Caption caption = next_caption(&pacer, now);
    for (size_t row = 0; row < caption.lines.size; row++) {
      const pacer_Line *line = &caption.lines.data[row];
      EXPECT(line->label_bytes == snprintf(text, sizeof text, ">> Côté %d :", shown));
      EXPECT(reads(line, strcat(text, " Oui.")) && line->speaker == shown++);
    }
    now = caption.end_ms;
    pacer_drop_Caption(&caption);
  }

  EXPECT(shown == SPEAKERS);
  pacer_drop_Pacer(&pacer);
}

int main(void) {
  test_a_caption_outlives_corrections_and_its_pacer();
  test_buffers_can_be_reused_and_rules_left_zero();
  test_bad_input_is_refused_and_stops_nothing();
  test_a_bad_language_tag_is_refused();
  test_no_text_or_tag_stops_the_program(pacer_default_settings());
  test_no_text_or_tag_stops_the_program(labeled_settings());
  test_the_largest_inputs();
  test_each_of_a_day_of_speakers_has_their_label();
}
