# The usual score order, with abbreviations that are common in English catalogues.
# Copy this file, and change it to match your library.

sections: flute, oboe, clarinet, bassoon
sections: horn, trumpet, trombone, tuba

fl = flute
pic = piccolo
picc = piccolo
afl = alto flute
bfl = bass flute

ob = oboe
Eh = English horn
ca = English horn
obda = oboe d'amore
heck = heckelphone

cl = clarinet
Ebcl = E-flat clarinet
bcl = bass clarinet
basset = basset horn
asx = alto saxophone
tsx = tenor saxophone

bn = bassoon
cbn = contrabassoon

hn = horn
Wtb = Wagner tuba

tp = trumpet
crt = cornet
pictp = piccolo trumpet
flug = flugelhorn

tbn = trombone
atbn = alto trombone
btbn = bass trombone

euph = euphonium
