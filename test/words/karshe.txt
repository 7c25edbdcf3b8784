                             — 1 —

Ka isa kasuwa.

  * Sayi doya ........................................ turn to 2


                             — 2 —

Ka ci doya.

                            {ƘARSHE}


