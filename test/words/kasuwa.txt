— 1 —

Ka isa kasuwa. the end: ba yanzu ba

Sayi doya	je zuwa 2


— 2 —

Ka kama hanya.

Je zuwa 3.


— 3 —

Ka isa gida.

THE END


