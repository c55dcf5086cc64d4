// Sample rules for Canadian English and French. Copy them, and change them to your house style.
#ifndef CANADIAN_RULES_H
#define CANADIAN_RULES_H

#include "pacer.h"

#define RULE(literal) {.data = (literal), .size = sizeof(literal) - 1, .capacity = 0}

// A ' or a " is listed as both opening and closing. It opens in '$5, and closes when it's alone.
static const pacer_Rules canadian_english = {
  .opening_marks = RULE("([“‘\"'$"),
  .closing_marks = RULE(".,;:?!…)]”’\"'%"),
  .spaced_marks = RULE(""),
  .joining_marks = RULE(""),
  .sentence_marks = RULE(".?!…"),
  .clause_marks = RULE(",;:"),
  .break_before = RULE("and but or so because if when while that which who "
                       "in on at for from with by to"),
  .keep_with_next = RULE("a an the this our your their its of to in on at for from with by "
                         "and or Mr. Mrs. Ms. Dr. Hon. St."),
  .sign_marks = RULE("%"),
  .eliding_words = RULE(""),
};

// In Canada, French has a space before a colon, but none before ; ? or !
static const pacer_Rules canadian_french = {
  .opening_marks = RULE("([«“'"),
  .closing_marks = RULE(".,;:?!…)]»”’'%$"),
  .spaced_marks = RULE("«»:%$"),
  .joining_marks = RULE("'’"),
  .sentence_marks = RULE(".?!…"),
  .clause_marks = RULE(",;:"),
  .break_before = RULE("et mais ou donc car parce si quand que qui dont "
                       "à au aux dans sur pour par avec"),
  .keep_with_next = RULE("le la les un une des du de ce cet cette ces notre nos votre vos leur "
                         "à au aux en dans sur pour par avec et ou ne M. MM. Mme Dr Dre"),
  .sign_marks = RULE("%$"),
  .eliding_words = RULE("c d j l m n s t qu jusqu lorsqu puisqu quoiqu quelqu presqu aujourd"),
};

#undef RULE
#endif
