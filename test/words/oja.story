title: Ọjà
turn to: ẹ lọ sí
the end: Ọ̀RỌ̀ PARÍ
== oja
O dé ọjà.
* Ra iṣu -> ona
* Dúró -> oja
== ona
O gba ọ̀nà ilé.
-> ile
== ile
O dé ilé.
