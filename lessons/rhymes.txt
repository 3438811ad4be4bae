[sounds]
# symbol, voicing, place and manner
p  voiceless  bilabial  stop
b  voiced     bilabial  stop
t  voiceless  alveolar  stop
k  voiceless  velar     stop
s  voiceless  alveolar  fricative
i  voiced     front     high

[words]
pea  p i
bee  b i
tea  t i
key  k i
sea  s i
see  s i
