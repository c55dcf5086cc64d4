2.52 to 4.45 s, 2.52 s behind
  1| Good morning. Bonjour à tous.
6.20 to 8.60 s, 2.80 s behind
  1| Water levels
  1| in Gatineau are falling,
8.60 to 10.47 s, 3.00 s behind
  1| and Dr. Roy has the details.
11.92 to 14.99 s, 3.52 s behind
  2| Merci. La consigne :
  2| « faites bouillir l’eau ».
15.00 to 18.87 s, 4.00 s behind
  2| Environ 80 % des résidents
  2| de Saint-Jean-sur-Richelieu sont
18.88 to 20.98 s, 7.88 s behind, catching up
  2| rentrés chez eux,
  2| mais les routes restent fermées
21.00 to 23.07 s, 8.00 s behind, catching up
  2| dans le secteur nord.
  2| Chaque ménage recevra 500 $
23.08 to 25.14 s, 8.58 s behind, catching up
  2| cette semaine. Every household
  2| will receive $500 this week,
25.16 to 26.99 s, 9.16 s behind, catching up
  2| and crews will inspect each
  2| home before the power is turned
27.00 to 28.50 s, 9.50 s behind
  2| back on.
  3| When?
28.52 to 30.02 s, 8.32 s behind
  2| By Friday.
35.72 to 37.32 s, 2.32 s behind
  1| Merci à tous. Thank you.
