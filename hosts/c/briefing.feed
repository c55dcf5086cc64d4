# A flood briefing. replay.c describes the format.
600 say 0 1 en Good
900 say 300 1 en morning
950 say 300 1 en .
1500 say 900 1 fr Bonjour à tous.

# The captioner mends a name before it's released, and takes back an "um".
4000 say 3400 1 en Water levels in
4700 say 4100 1 en Gatino
5000 say 4500 1 en um
5300 say 4800 1 en are falling,
5500 fix 6 1 en Gatineau
5600 cut 7
6200 say 5600 1 en and Dr. Roy has the details.

# The marks come one by one, and get French spacing.
9000 say 8400 2 fr Merci.
9400 say 8900 2 fr La consigne
9500 say 8900 2 fr :
9900 say 9400 2 fr «
10000 say 9400 2 fr faites bouillir
10600 say 10100 2 fr l’
10700 say 10100 2 fr eau
10800 say 10100 2 fr »
10900 say 10100 2 fr .

# This one is too late, and is refused.
11000 fix 1 1 en Great

# She runs ahead, and the captions hurry until they have caught up.
13000 say 11000 2 fr Environ 80% des résidents de Saint-Jean-sur-Richelieu sont rentrés chez eux,
14500 say 13000 2 fr mais les routes restent fermées dans le secteur nord.
16000 say 14500 2 fr Chaque ménage recevra 500$ cette semaine.
17500 say 16000 2 en Every household will receive $500 this week, and crews will inspect each home
19000 say 17500 2 en before the power is turned back on.
20000 say 19400 3 en When?
20800 say 20200 2 en By Friday.
34000 say 33400 1 fr Merci à tous.
34700 say 34100 1 en Thank you.
