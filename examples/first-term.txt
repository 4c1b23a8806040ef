# These letters are taught together, and share one face.
Groups: aa ny

Lesson 1: Family
maama 5 required
taata 5 required
baaba 3
nyabo 2
omwana
