turn to:   je   zuwa
== kasuwa
Ka isa kasuwa.
the end: ba yanzu ba
* Sayi doya -> hanya
== hanya
Ka kama hanya.
-> gida
== gida
Ka isa gida.
