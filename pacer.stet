// Shapes live English and French words into timed two-line captions.
