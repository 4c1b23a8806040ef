# A sample to show the format. It hasn't been checked by a teacher of Luganda.
Groups: ny aa ii oo uu

Lesson 1: Family
maama 5 required
taata 5 required
omwana 4 required
baaba 3
jjajja 3
kojja 2
ssenga 2
nyabo 3
ssebo 3
amaka 3
abaana 3

Lesson 2: Animals
ente 5 required
embwa 4
enkoko 4
embuzi 3
kkapa 2
endiga 2
emmese
enjovu
eŋŋaali

Lesson 3: Food
amata 5 required
amazzi 4
amagi 3
emmere 3
matooke 4
en|nyama 3
lumonde
omun|nyo
ettooke 2
muwogo 2
sukaali

Lesson 4: Things we do
soma 5 required
laba 4
bala 4
kola 3
lima 3
lya 3
nywa 2
tuula 3
saba 2
sala 2
loota
tema
naaba 2
wandiika 3
zan|nya 2
wuliriza
