# Bilingual Live Caption Pacer

A library for C that shapes live English and French words into timed two-line captions.
