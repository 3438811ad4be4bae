# The sounds of General American English, and a first lesson's words.

[sounds]
# symbol, voicing, place and manner
p   voiceless  bilabial      stop
b   voiced     bilabial      stop
t   voiceless  alveolar      stop
d   voiced     alveolar      stop
k   voiceless  velar         stop
g   voiced     velar         stop
tʃ  voiceless  postalveolar  affricate
dʒ  voiced     postalveolar  affricate
f   voiceless  labiodental   fricative
v   voiced     labiodental   fricative
θ   voiceless  dental        fricative
ð   voiced     dental        fricative
s   voiceless  alveolar      fricative
z   voiced     alveolar      fricative
ʃ   voiceless  postalveolar  fricative
ʒ   voiced     postalveolar  fricative
h   voiceless  glottal       fricative
m   voiced     bilabial      nasal
n   voiced     alveolar      nasal
ŋ   voiced     velar         nasal
l   voiced     alveolar      lateral
ɹ   voiced     alveolar      approximant
w   voiced     labiovelar    approximant
j   voiced     palatal       approximant

# A vowel's backness stands for its place, and its height for its manner. The heights are fine
# enough that no two sounds have the same features, so a reply tells "sheep" from "ship".
i   voiced     front         high
ɪ   voiced     front         near-high
ɛ   voiced     front         mid
æ   voiced     front         low
ʌ   voiced     central       low-mid
ə   voiced     central       mid
ɝ   voiced     central       rhotic
u   voiced     back          high
ʊ   voiced     back          near-high
ɔ   voiced     back          mid
ɑ   voiced     back          low
eɪ  voiced     front         front-gliding
aɪ  voiced     central       front-gliding
ɔɪ  voiced     back          front-gliding
aʊ  voiced     central       back-gliding
oʊ  voiced     back          back-gliding

[words]
pat     p æ t
bat     b æ t
cat     k æ t
mat     m æ t
fat     f æ t
sat     s æ t
hat     h æ t
cats    k æ t s
night   n aɪ t
knight  n aɪ t
sheep   ʃ i p
ship    ʃ ɪ p
thin    θ ɪ n
fin     f ɪ n
shin    ʃ ɪ n
zoo     z u
