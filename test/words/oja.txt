                              Ọjà


                             — 1 —

O dé ọjà.

  * Ra iṣu ........................................... ẹ lọ sí 2
  * Dúró ............................................. ẹ lọ sí 1


                             — 2 —

O gba ọ̀nà ilé.

Ẹ lọ sí 3.


                             — 3 —

O dé ilé.

                            Ọ̀RỌ̀ PARÍ


