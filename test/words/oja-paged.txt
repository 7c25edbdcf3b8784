                              Ọjà
                                                               1

                             — 1 —

O dé ọjà.

  * Ra iṣu ............................................. lọ sí 2
  * Dúró ............................................... lọ sí 1
2

                             — 2 —

O gba ọ̀nà ilé.

Lọ sí 3.
3

                             — 3 —

O dé ilé.

                              ÒPIN
