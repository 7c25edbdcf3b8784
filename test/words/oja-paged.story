turn to: lọ sí
title: Ọjà
the end: ÒPIN
== oja
O dé ọjà.
* Ra iṣu -> ona
* Dúró -> oja
== ona
O gba ọ̀nà ilé.
-> ile
== ile
O dé ilé.
